// What the server saves, and the rules that it follows. Rows are held in memory, and each change is
// synced to a log on disk before the reply is sent.
import time { Date }
import server/members
import server/saved_state
import server/store
import ./brood { Brood, Score }
import ./calendar
import ./names
import ./offer { Offer }
import ./quotas
import ./references
import ./roles { Role }
import ./rules
import ./species { Species }
import ./swap_rules
import ./tank { Tank, TankKey, owner_of }

// A form shows the message that follows each `where`.
pub type UserName = Text
  where not it.is_blank() and it.char_count() <= 40, "Enter a name of up to 40 characters."

// This is saved under its account's id. `has_left` is true while that account is disabled.
pub data Profile { name: UserName, has_left: Bool = false }

// Every member may see all of these rows. Email addresses are kept with the accounts, and not here.
pub type State {
  pub profiles: store.Table<Text, Profile, store.InMemory, ProfileIndexes> = store.Table(),
  pub catalog: store.Table<Text, Species, store.InMemory, SpeciesIndexes> = store.Table(),
  pub broods: store.Table<Text, Brood, store.InMemory, BroodIndexes> = store.Table(),
  pub tanks: store.Table<TankKey, Tank> = store.Table(),
  pub offers: store.Table<Text, Offer, store.InMemory, OfferIndexes> = store.Table(),
  pub is_practice: Bool = false,
  pub last_vouch_number: Int = 0,
  pub last_brood_number: Int = 0,
}

pub State is store.Tables

// No index of names is unique, since earlier releases could save namesakes, and a board that has
// some must still start. `State.rules` stops any new one.
pub data ProfileIndexes { name: store.Index<Text> }

pub ProfileIndexes is store.Indexes<Text, Profile> {
  fn add_keys(edit self, _id: Text, profile: Profile) {
    // The rule about names goes by this index, so it mustn't miss a profile.
    claim @name.has(names.key_of(profile.name))

    @name.add(names.key_of(profile.name))
  }
}

// A species that was listed twice could be scored twice.
pub data SpeciesIndexes { name: store.Index<Text>, latin_name: store.Index<Text> }

pub SpeciesIndexes is store.Indexes<Text, Species> {
  fn add_keys(edit self, _id: Text, listed: Species) {
    // The rule about that goes by these indexes, so they mustn't miss a species.
    claim @name.has(names.key_of(listed.name)) and @latin_name.has(names.key_of(listed.latin_name))

    @name.add(names.key_of(listed.name))
    @latin_name.add(names.key_of(listed.latin_name))
  }
}

pub data BroodIndexes {
  breeder: store.Index<Text>,
  species: store.Index<Text>,
  score: store.Index<Score>,
  logged: store.Index<(Text, Date)>,  // by breeder and day
  tank: store.Index<TankKey>,
}

pub BroodIndexes is store.Indexes<Text, Brood> {
  fn add_keys(edit self, _id: Text, saved: Brood) {
    // "A member scores a species once" goes by this index, so it mustn't miss a brood.
    claim if saved.scores_for() is some(scored) { @score.has(scored) }
    claim @logged.has((saved.breeder_id, saved.logged_on)) and @tank.has(saved.tank())

    @breeder.add(saved.breeder_id)
    @species.add(saved.spawning.species_id)
    @logged.add((saved.breeder_id, saved.logged_on))
    @tank.add(saved.tank())
    if saved.scores_for() is some(score) { @score.add(score) }
  }
}

// An offer that's over and done with is in none of these, so no screen has to read it.
pub data OfferIndexes {
  open: store.Index<TankKey>,
  giver: store.Index<Text>,     // of each open offer
  awaiting: store.Index<Text>,  // by id, if it awaits an asker
}

pub OfferIndexes is store.Indexes<Text, Offer> {
  fn add_keys(edit self, id: Text, saved: Offer) {
    // The rules about open offers go by these indexes, so they mustn't miss one.
    claim if saved.is_open { @open.has(saved.tank()) and @giver.has(saved.giver_id) }

    if saved.is_open {
      @open.add(saved.tank())
      @giver.add(saved.giver_id)
    }

    if saved.awaits_an_asker() { @awaiting.add(id) }
  }
}

// A tank's row outlasts its last entry of stock, but then shows nowhere unless there's a brood.
pub fn State.is_blank(self) -> Bool {
  // The rule about practice and its mutation both call this, so a slip here would fool them both.
  claim result == @shows_nothing()

  @broods.size() == 0
    and @tanks.all().values().all(tank => tank.arrivals.is_empty())
    and not @offers.all().values().any(saved => saved.is_open)
}

pub spec fn State.shows_nothing(self) -> Bool {
  (every id: Text { @broods.row(id) is none and @offers.row(id)?.is_open != true })
    and every key: TankKey {
      if @tanks.row(key) is some(tank) { tank.arrivals.is_empty() }
    }
}

pub fn State.awaits_an_answer(self) -> Bool {
  // The rule about practice and its mutation both call this too.
  claim result == @shows_a_hand_over()

  @offers.all().values().any(saved => saved.awaits_an_answer())
}

pub spec fn State.shows_a_hand_over(self) -> Bool {
  opaque

  any id: Text {
    @offers.row(id) is some(saved) and any it in saved.requests { it.progress is :handed_over(_) }
  }
}

pub fn State.is_active(self, member_id: Str) -> Bool { @profiles.get(member_id)?.has_left == false }

pub fn State.has_open_offer(self, tank: TankKey) -> Bool {
  claim result == any id: Text {
    @offers.row(id) is some(saved) and saved.is_open and saved.tank() == tank
  }

  @offers.count_by(it => it.open, tank) > 0
}

pub fn State.count_named(self, name_key: Text) -> Int {
  @profiles.count_by(it => it.name, name_key)
}

pub spec fn State.has_no_new_namesakes(self, before: State) -> Bool {
  every name_key: Text {
    @profiles.rows_with(it => it.name, name_key).size()
      <= max(1, before.profiles.rows_with(it => it.name, name_key).size())
  }
}

pub type Twin = by_name(Species) | by_latin_name(Species)

// The species that `wanted` would repeat if it were saved under `id`. It may keep a name that it
// already shares, as it can if an earlier release saved it.
pub fn State.twin_of(self, id: Str, wanted: Species) -> Twin? {
  (name, latin_name) = (names.key_of(wanted.name), names.key_of(wanted.latin_name))
  saved = @catalog.get(id)
  if saved.map(it => names.key_of(it.latin_name)) != latin_name
      and @catalog.all_with_key(it => it.latin_name, latin_name).values() is [other, ..] {
    return :by_latin_name(other)
  }

  if saved.map(it => names.key_of(it.name)) != name
      and @catalog.all_with_key(it => it.name, name).values() is [other, ..] {
    return :by_name(other)
  }

  none
}

pub spec fn State.has_no_new_twins(self, before: State) -> Bool {
  every key: Text {
    @catalog.rows_with(it => it.name, key).size()
        <= max(1, before.catalog.rows_with(it => it.name, key).size())
      and @catalog.rows_with(it => it.latin_name, key).size()
        <= max(1, before.catalog.rows_with(it => it.latin_name, key).size())
  }
}

pub spec fn State.has_no_entry_twice(self) -> Bool {
  every key: TankKey {
    if @tanks.row(key) is some(tank) {
      every later in 0..tank.arrivals.size {
        every earlier in 0..later { tank.arrivals[earlier] != tank.arrivals[later] }
      }
    }
  }
}

pub proof fn begins_with_no_entry_twice() { claim State {}.has_no_entry_twice() }

pub fn State.has_scored(self, member_id: Text, species_id: Text) -> Bool {
  @broods.count_by(it => it.score, Score { breeder_id: member_id, species_id }) > 0
}

pub const database = saved_state.Database<State>.new()

// Users sign in with an email address that they've shown is theirs. Their session is in a cookie.
pub const store_options: saved_state.Options = saved_state.Options {
  members: members.Options {
    token_transport: :cookie,
    names: :confirmed_emails,
    top_role: Role.keeper.rank(),  // This lets a new keeper demote the one who has stepped down.
  },
}

pub State is saved_state.Stored {
  keeps_members = true
  keeps_jobs = true
  staff_role = Role.keeper.rank()

  // This runs after every change, whichever mutation, job or sign-up made it. If a rule is broken,
  // nothing is saved.
  fn rules(before: State, after: State, edit tx: saved_state.Tx) {
    State {
      profiles,
      catalog,
      broods,
      tanks,
      offers,
      is_practice,
      last_vouch_number,
      last_brood_number: _,
    } = after

    is_keeper = roles.is_keeper(tx.role)

    only_own_profile = profiles.all_changes(before.profiles, (id, _, _) => id == tx.user_id)
    kept_profiles =
      tx.keeps_rule("only the keeper changes someone else's profile", only_own_profile or is_keeper)
    proved require kept_profiles

    same_people = profiles.all_changes(before.profiles, (id, was, now) => {
      id == tx.user_id or rules.keeps_its_name(was, now)
    })

    kept_people = tx.keeps_rule("nobody renames another member", same_people)
    proved require kept_people

    own_names = profiles.all_new_values(
      before.profiles,
      profile => names.key_of(profile.name),
      name => after.count_named(name) <= max(1, before.count_named(name)),
    )
    kept_own_names = tx.keeps_rule("nobody takes a name that another member has", own_names)
    proved require kept_own_names

    same_species = catalog.all_changes(before.catalog, (_, _, _) => false)
    kept_species =
      tx.keeps_rule("only the keeper changes the species list", same_species or is_keeper)
    proved require kept_species

    listed_once = rules.is_each_listed_once(before, after)
    kept_listed_once = tx.keeps_rule("no change lists a species twice", listed_once)
    proved require kept_listed_once

    no_leavers = broods.all_changes(
      before.broods,
      (_, was, now) => rules.is_confirmed_only_for_a_member(was, now, after),
    )
    kept_no_leavers =
      tx.keeps_rule("no brood is confirmed while its breeder is disabled", no_leavers)
    proved require kept_no_leavers

    // The proof that a map has no step twice rests on this. Only tests skip proofs.
    if not tx.skips_proof {
      proved require if before.has_no_entry_twice() { after.has_no_entry_twice() }
    }

    // The real board is blank when a practice season starts, and again when it ends. So these two
    // changes only add or remove practice rows, and have their own rules in place of those below.
    if is_practice != before.is_practice {
      rows = broods.size() + tanks.size() + offers.size()
      is_blank = if is_practice {
        before.is_blank() and not before.awaits_an_answer()
      } else {
        rows == 0
      }

      kept_apart =
        tx.keeps_rule("the keeper keeps practice apart from real broods", is_keeper and is_blank)
      proved require kept_apart

      same_members = profiles.all_changes(before.profiles, (id, _, _) => rules.is_made_up(id))
      kept_club = tx.keeps_rule(
        "practice leaves real profiles and the species list alone",
        same_members and same_species,
      )
      proved require kept_club

      made_up = tanks.all_changes(
        before.tanks,
        (key, _, now) => now is none or rules.is_made_up(owner_of(key)),
      )
        and broods.all_new_values(
          before.broods,
          saved => saved,
          saved => rules.is_a_fair_sample(saved, before),
        )
        and offers.all_new_values(before.offers, saved => saved, rules.is_a_made_up_offer)
      kept_made_up =
        tx.keeps_rule("made-up records name no real member, and earn the usual points", made_up)
      proved require kept_made_up
      return
    }

    only_own_tanks = tanks.all_changes(before.tanks, (key, _, _) => owner_of(key) == tx.user_id)
    kept_own_tanks = tx.keeps_rule("only you say what's in your tanks", only_own_tanks)
    proved require kept_own_tanks

    by_removal =
      tanks.all_changes(before.tanks, (_, was, now) => rules.is_stock_kept_unless_removed(was, now))
    kept_by_removal = tx.keeps_rule("an entry of stock stays until it alone is removed", by_removal)
    proved require kept_by_removal

    since_1950 =
      tanks.all_changes(before.tanks, (_, was, now) => rules.is_new_stock_since_1950(was, now))
    kept_since_1950 = tx.keeps_rule("no new stock is dated before 1950", since_1950)
    proved require kept_since_1950

    few_entries = tanks.all_changes(before.tanks, (_, was, now) => {
      (now?.arrivals.size else 0) <= max(quotas.entries_in_a_tank, was?.arrivals.size else 0)
    })

    few_broods = broods.all_new_values(
      before.broods,
      saved => (saved.breeder_id, saved.logged_on),
      key => key.1 == calendar.today(tx.now)
        and broods.count_by(it => it.logged, key) <= quotas.broods_a_day,
    )
    kept_quotas = tx.keeps_rule("no member floods the board", few_entries and few_broods)
    proved require kept_quotas

    by_breeder = broods.all_changes(
      before.broods,
      (_, was, now) => rules.is_changed_by_its_breeder(was, now, tx),
    )
    kept_by_breeder = tx.keeps_rule("only its breeder changes an unconfirmed brood", by_breeder)
    proved require kept_by_breeder

    by_vouch = broods.all_changes(
      before.broods,
      (_, was, now) => rules.is_awarded_by_a_vouch(was, now, before, tx),
    )
    kept_by_vouch = tx.keeps_rule("points only come from a vouch for a counted brood", by_vouch)
    proved require kept_by_vouch

    by_keeper = broods.all_changes(
      before.broods,
      (_, was, now) => rules.is_kept_unless_struck_or_credited(was, now, tx),
    )
    kept_by_keeper = tx.keeps_rule(
      "a confirmed brood only changes when the keeper strikes it out or adds its supplier",
      by_keeper,
    )
    proved require kept_by_keeper

    in_turn = before.last_vouch_number <= last_vouch_number
      and broods.all_changes(
        before.broods,
        (_, was, now) => rules.is_numbered_in_turn(was, now, before, after),
      )
    kept_in_turn = tx.keeps_rule("each new vouch has a higher number than the last", in_turn)
    proved require kept_in_turn

    by_giver = offers.all_changes(
      before.offers,
      (_, was, now) => swap_rules.is_made_and_closed_fairly(was, now, after, tx),
    )
    kept_by_giver = tx.keeps_rule("an offer is its giver's own, and closes for good", by_giver)
    proved require kept_by_giver

    in_person = offers.all_changes(
      before.offers,
      (_, was, now) => swap_rules.is_each_step_taken_in_person(was, now, after, tx),
    )
    kept_in_person = tx.keeps_rule("nobody takes a step of a swap for someone else", in_person)
    proved require kept_in_person

    told_why = offers.all_changes(
      before.offers,
      (_, was, now) => swap_rules.is_each_asker_told_why(was, now, tx),
    )
    kept_told_why = tx.keeps_rule("an asker is told why their request ended", told_why)
    proved require kept_told_why
  }

  // These hold for every saved row, and a release also tests them on the rows that it starts with.
  fn invariants(before: State, after: State, edit checks: saved_state.Checks) {
    State { profiles, catalog, .. } = after

    impartial = rules.is_kept_by_each_brood(before, after, rules.is_vouched_impartially)
    kept_impartial =
      checks.keeps_rule("nobody vouches for a brood that earns them points", impartial)
    proved require kept_impartial

    old_enough = rules.is_kept_by_each_brood(before, after, rules.was_old_enough)
    kept_old_enough = checks.keeps_rule("fry that are too young don't score", old_enough)
    proved require kept_old_enough

    once = rules.is_each_scored_once(before, after)
    kept_once = checks.keeps_rule("a member scores a species once", once)
    proved require kept_once

    offered_once = swap_rules.is_each_offered_once(before, after)
    kept_offered_once = checks.keeps_rule("a member has one open offer of a species", offered_once)
    proved require kept_offered_once

    in_stock = swap_rules.is_each_giver_keeping(before, after)
    kept_in_stock = checks.keeps_rule("every open offer's giver keeps that species", in_stock)
    proved require kept_in_stock

    all_exist = references.are_new_ones_whole(before, after)
    kept_all_exist =
      checks.keeps_rule("each member and species that a brood or a tank names exists", all_exist)
    proved require kept_all_exist

    offers_whole = references.are_new_offers_whole(before, after)
    kept_offers_whole =
      checks.keeps_rule("each member and species that an offer names exists", offers_whole)
    proved require kept_offers_whole

    members_stay = profiles.all_changes(
      before.profiles,
      (id, _, now) => now is not none or not references.is_named(after, id),
    )
    kept_members = checks.keeps_rule("a member whom a row names isn't removed", members_stay)
    proved require kept_members

    species_stay = catalog.all_changes(before.catalog, (_, _, now) => now is not none)
    kept_species = checks.keeps_rule("a species is never taken off the list", species_stay)
    proved require kept_species

    // Those four only read the rows that changed, and this shows that they cover all the rest.
    proved require if references.are_whole(before) and checks.have_passed() {
      references.are_whole(after)
    }

    proved require if references.are_offers_whole(before) and checks.have_passed() {
      references.are_offers_whole(after)
    }
  }
}
