// What the server saves, and the rules that it follows. Rows are held in memory, and each change is
// synced to a log on disk before the reply is sent.
import server/members
import server/saved_state
import server/store
import ./brood { Brood, BroodIndexes, Score }
import ./calendar
import ./names
import ./offer { Offer, OfferIndexes }
import ./practice_rules
import ./profile { Profile, ProfileIndexes }
import ./quotas
import ./references
import ./roles { Role }
import ./rules
import ./species { Species, SpeciesIndexes }
import ./swap_rules
import ./tank { Tank, TankKey, owner_of }

// Every member may see all of these rows. Email addresses are kept with the accounts, and not here.
pub type State {
  pub profiles: store.Table<Text, Profile, store.InMemory, ProfileIndexes> = store.Table(),
  pub catalog: store.Table<Text, Species, store.InMemory, SpeciesIndexes> = store.Table(),
  pub broods: store.Table<Text, Brood, store.InMemory, BroodIndexes> = store.Table(),
  pub tanks: store.Table<TankKey, Tank> = store.Table(),
  pub offers: store.Table<Text, Offer, store.InMemory, OfferIndexes> = store.Table(),
  pub is_practice: Bool = false,
  pub last_vouch_number: Int = 0,
  pub last_brood_number: Int = 0,
}

pub State is store.Tables

pub fn State.is_active(self, member_id: Str) -> Bool { @profiles.get(member_id)?.has_left == false }

pub fn State.has_open_offer(self, tank: TankKey) -> Bool {
  claim result == any id: Text {
    @offers.row(id) is some(saved) and saved.is_open and saved.tank() == tank
  }

  @offers.count_by(it => it.open, tank) > 0
}

pub fn State.has_scored(self, member_id: Text, species_id: Text) -> Bool {
  @broods.count_by(it => it.score, Score { breeder_id: member_id, species_id }) > 0
}

pub const database = saved_state.Database<State>.new()

// Users sign in with an email address that they've shown is theirs. Their session is in a cookie.
pub const store_options: saved_state.Options = saved_state.Options {
  members: members.Options {
    token_transport: :cookie,
    names: :confirmed_emails,
    top_role: Role.keeper.rank(),  // This lets a new keeper demote the one who has stepped down.
  },
}

pub State is saved_state.Stored {
  keeps_members = true
  keeps_jobs = true
  staff_role = Role.keeper.rank()

  // This runs after every change, whichever mutation, job or sign-up made it. If a rule is broken,
  // nothing is saved.
  fn rules(before: State, after: State, edit tx: saved_state.Tx) {
    State {
      profiles,
      catalog,
      broods,
      tanks,
      offers,
      is_practice,
      last_vouch_number,
      last_brood_number: _,
    } = after

    is_keeper = roles.is_keeper(tx.role)

    only_own_profile = profiles.all_changes(before.profiles, (id, _, _) => id == tx.user_id)
    kept_profiles =
      tx.keeps_rule("only the keeper changes someone else's profile", only_own_profile or is_keeper)
    proved require kept_profiles

    same_people = profiles.all_changes(before.profiles, (id, was, now) => {
      id == tx.user_id or rules.keeps_its_name(was, now)
    })

    kept_people = tx.keeps_rule("nobody renames another member", same_people)
    proved require kept_people

    own_names = profiles.all_new_values(
      before.profiles,
      profile => names.key_of(profile.name),
      name => profiles.count_by(it => it.name, name)
        <= max(1, before.profiles.count_by(it => it.name, name)),
    )
    kept_own_names = tx.keeps_rule("nobody takes a name that another member has", own_names)
    proved require kept_own_names

    same_species = catalog.all_changes(before.catalog, (_, _, _) => false)
    kept_species =
      tx.keeps_rule("only the keeper changes the species list", same_species or is_keeper)
    proved require kept_species

    listed_once = rules.is_each_listed_once(before, after)
    kept_listed_once = tx.keeps_rule("no change lists a species twice", listed_once)
    proved require kept_listed_once

    no_leavers = broods.all_changes(
      before.broods,
      (_, was, now) => rules.is_confirmed_only_for_a_member(was, now, after),
    )
    kept_no_leavers =
      tx.keeps_rule("no brood is confirmed while its breeder is disabled", no_leavers)
    proved require kept_no_leavers

    // The proof that a map has no step twice rests on this. Only tests skip proofs.
    if not tx.skips_proof {
      proved require if rules.has_no_entry_twice(before) { rules.has_no_entry_twice(after) }
    }

    // The real board is blank when a practice season starts, and again when it ends. So these two
    // changes only add or remove practice rows, and have their own rules in place of those below.
    if is_practice != before.is_practice {
      rows = broods.size() + tanks.size() + offers.size()
      is_blank = if is_practice {
        practice_rules.is_blank(before) and not practice_rules.awaits_an_answer(before)
      } else {
        rows == 0
      }

      kept_apart =
        tx.keeps_rule("the keeper keeps practice apart from real broods", is_keeper and is_blank)
      proved require kept_apart

      same_members =
        profiles.all_changes(before.profiles, (id, _, _) => practice_rules.is_made_up(id))
      kept_club = tx.keeps_rule(
        "practice leaves real profiles and the species list alone",
        same_members and same_species,
      )
      proved require kept_club

      made_up = tanks.all_changes(
        before.tanks,
        (key, _, now) => now is none or practice_rules.is_made_up(owner_of(key)),
      )
        and broods.all_new_values(
          before.broods,
          saved => saved,
          saved => practice_rules.is_a_fair_sample(saved, before),
        )
        and offers.all_new_values(before.offers, saved => saved, practice_rules.is_a_made_up_offer)
      kept_made_up =
        tx.keeps_rule("made-up records name no real member, and earn the usual points", made_up)
      proved require kept_made_up
      return
    }

    only_own_tanks = tanks.all_changes(before.tanks, (key, _, _) => owner_of(key) == tx.user_id)
    kept_own_tanks = tx.keeps_rule("only you say what's in your tanks", only_own_tanks)
    proved require kept_own_tanks

    by_removal =
      tanks.all_changes(before.tanks, (_, was, now) => rules.is_stock_kept_unless_removed(was, now))
    kept_by_removal = tx.keeps_rule("an entry of stock stays until it alone is removed", by_removal)
    proved require kept_by_removal

    since_1950 =
      tanks.all_changes(before.tanks, (_, was, now) => rules.is_new_stock_since_1950(was, now))
    kept_since_1950 = tx.keeps_rule("no new stock is dated before 1950", since_1950)
    proved require kept_since_1950

    few_entries = tanks.all_changes(before.tanks, (_, was, now) => {
      (now?.arrivals.size else 0) <= max(quotas.entries_in_a_tank, was?.arrivals.size else 0)
    })

    few_broods = broods.all_new_values(
      before.broods,
      saved => (saved.breeder_id, saved.logged_on),
      key => key.1 == calendar.today(tx.now)
        and broods.count_by(it => it.logged, key) <= quotas.broods_a_day,
    )
    kept_quotas = tx.keeps_rule("no member floods the board", few_entries and few_broods)
    proved require kept_quotas

    by_breeder = broods.all_changes(
      before.broods,
      (_, was, now) => rules.is_changed_by_its_breeder(was, now, tx),
    )
    kept_by_breeder = tx.keeps_rule("only its breeder changes an unconfirmed brood", by_breeder)
    proved require kept_by_breeder

    by_vouch = broods.all_changes(
      before.broods,
      (_, was, now) => rules.is_awarded_by_a_vouch(was, now, before, tx),
    )
    kept_by_vouch = tx.keeps_rule("points only come from a vouch for a counted brood", by_vouch)
    proved require kept_by_vouch

    by_keeper = broods.all_changes(
      before.broods,
      (_, was, now) => rules.is_kept_unless_struck_or_credited(was, now, tx),
    )
    kept_by_keeper = tx.keeps_rule(
      "a confirmed brood only changes when the keeper strikes it out or adds its supplier",
      by_keeper,
    )
    proved require kept_by_keeper

    in_turn = before.last_vouch_number <= last_vouch_number
      and broods.all_changes(
        before.broods,
        (_, was, now) => rules.is_numbered_in_turn(was, now, before, after),
      )
    kept_in_turn = tx.keeps_rule("each new vouch has a higher number than the last", in_turn)
    proved require kept_in_turn

    by_giver = offers.all_changes(
      before.offers,
      (_, was, now) => swap_rules.is_made_and_closed_fairly(was, now, after, tx),
    )
    kept_by_giver = tx.keeps_rule("an offer is its giver's own, and closes for good", by_giver)
    proved require kept_by_giver

    in_person = offers.all_changes(
      before.offers,
      (_, was, now) => swap_rules.is_each_step_taken_in_person(was, now, after, tx),
    )
    kept_in_person = tx.keeps_rule("nobody takes a step of a swap for someone else", in_person)
    proved require kept_in_person

    told_why = offers.all_changes(
      before.offers,
      (_, was, now) => swap_rules.is_each_asker_told_why(was, now, tx),
    )
    kept_told_why = tx.keeps_rule("an asker is told why their request ended", told_why)
    proved require kept_told_why
  }

  // These hold for every saved row, and a release also tests them on the rows that it starts with.
  fn invariants(before: State, after: State, edit checks: saved_state.Checks) {
    State { profiles, catalog, .. } = after

    impartial = rules.is_kept_by_each_brood(before, after, rules.is_vouched_impartially)
    kept_impartial =
      checks.keeps_rule("nobody vouches for a brood that earns them points", impartial)
    proved require kept_impartial

    old_enough = rules.is_kept_by_each_brood(before, after, rules.was_old_enough)
    kept_old_enough = checks.keeps_rule("fry that are too young don't score", old_enough)
    proved require kept_old_enough

    once = rules.is_each_scored_once(before, after)
    kept_once = checks.keeps_rule("a member scores a species once", once)
    proved require kept_once

    offered_once = swap_rules.is_each_offered_once(before, after)
    kept_offered_once = checks.keeps_rule("a member has one open offer of a species", offered_once)
    proved require kept_offered_once

    in_stock = swap_rules.is_each_giver_keeping(before, after)
    kept_in_stock = checks.keeps_rule("every open offer's giver keeps that species", in_stock)
    proved require kept_in_stock

    all_exist = references.are_new_ones_whole(before, after)
    kept_all_exist =
      checks.keeps_rule("each member and species that a brood or a tank names exists", all_exist)
    proved require kept_all_exist

    offers_whole = references.are_new_offers_whole(before, after)
    kept_offers_whole =
      checks.keeps_rule("each member and species that an offer names exists", offers_whole)
    proved require kept_offers_whole

    members_stay = profiles.all_changes(
      before.profiles,
      (id, _, now) => now is not none or not references.is_named(after, id),
    )
    kept_members = checks.keeps_rule("a member whom a row names isn't removed", members_stay)
    proved require kept_members

    species_stay = catalog.all_changes(before.catalog, (_, _, now) => now is not none)
    kept_species = checks.keeps_rule("a species is never taken off the list", species_stay)
    proved require kept_species

    // Those four only read the rows that changed, and this shows that they cover all the rest.
    proved require if references.are_whole(before) and checks.have_passed() {
      references.are_whole(after)
    }

    proved require if references.are_offers_whole(before) and checks.have_passed() {
      references.are_offers_whole(after)
    }
  }
}
