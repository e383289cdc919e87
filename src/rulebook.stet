// Every rule that the store enforces, grouped by the changes that it binds. Each is tested as a
// change is saved, and its `proved require` proves that no mutation or job can break it.
// Those lines are proved for each mutation only because the callers in state.stet have one too.
import server/saved_state { Checks, Tx }
import ./practice_rules
import ./references
import ./rules
import ./state { State }
import ./swap_rules

pub fn for_every_change(before: State, after: State, edit tx: Tx) {
  kept_profiles = tx.keeps_rule(
    "only the keeper changes someone else's profile",
    rules.are_profiles_changed_by_right(before, after, tx),
  )
  proved require kept_profiles

  kept_names =
    tx.keeps_rule("nobody renames another member", rules.is_nobody_else_renamed(before, after, tx))
  proved require kept_names

  kept_own_names = tx.keeps_rule(
    "nobody takes a name that another member has",
    rules.is_each_new_name_free(before, after),
  )
  proved require kept_own_names

  kept_species = tx.keeps_rule(
    "only the keeper changes the species list",
    rules.is_the_list_changed_by_a_keeper(before, after, tx),
  )
  proved require kept_species

  kept_listed_once =
    tx.keeps_rule("no change lists a species twice", rules.is_each_listed_once(before, after))
  proved require kept_listed_once

  kept_no_leavers = tx.keeps_rule(
    "no brood is confirmed while its breeder is disabled",
    rules.is_each_confirmed_for_a_member(before, after),
  )
  proved require kept_no_leavers
}

// The real board is blank when a practice season starts, and again when it ends. So these two
// changes only add or remove practice rows, and have these rules in place of the next group's.
pub fn for_starting_or_ending_practice(before: State, after: State, edit tx: Tx) {
  kept_apart = tx.keeps_rule(
    "the keeper keeps practice apart from real broods",
    practice_rules.is_kept_apart(before, after, tx),
  )
  proved require kept_apart

  kept_club = tx.keeps_rule(
    "practice leaves real profiles and the species list alone",
    practice_rules.leaves_the_club_alone(before, after),
  )
  proved require kept_club

  kept_made_up = tx.keeps_rule(
    "made-up records name no real member, and earn the usual points",
    practice_rules.loads_only_fair_samples(before, after),
  )
  proved require kept_made_up
}

// These include the changes that members make during a practice season.
pub fn for_any_other_change(before: State, after: State, edit tx: Tx) {
  kept_own_tanks = tx.keeps_rule(
    "only you say what's in your tanks",
    rules.is_each_tank_changed_by_its_owner(before, after, tx),
  )
  proved require kept_own_tanks

  kept_by_removal = tx.keeps_rule(
    "an entry of stock stays until it alone is removed",
    rules.is_stock_kept_unless_removed(before, after),
  )
  proved require kept_by_removal

  kept_since_1950 =
    tx.keeps_rule("no new stock is dated before 1950", rules.is_new_stock_since_1950(before, after))
  proved require kept_since_1950

  kept_quotas =
    tx.keeps_rule("no member floods the board", rules.is_within_the_quotas(before, after, tx))
  proved require kept_quotas

  kept_by_breeder = tx.keeps_rule(
    "only its breeder changes an unconfirmed brood",
    rules.is_each_changed_by_its_breeder(before, after, tx),
  )
  proved require kept_by_breeder

  kept_by_vouch = tx.keeps_rule(
    "points only come from a vouch for a counted brood",
    rules.is_each_awarded_by_a_vouch(before, after, tx),
  )
  proved require kept_by_vouch

  kept_by_keeper = tx.keeps_rule(
    "a confirmed brood only changes when the keeper strikes it out or adds its supplier",
    rules.is_each_award_left_to_a_keeper(before, after, tx),
  )
  proved require kept_by_keeper

  kept_in_turn = tx.keeps_rule(
    "each new vouch has a higher number than the last",
    rules.is_each_numbered_in_turn(before, after),
  )
  proved require kept_in_turn

  kept_by_giver = tx.keeps_rule(
    "an offer is its giver's own, and closes for good",
    swap_rules.is_each_made_and_closed_fairly(before, after, tx),
  )
  proved require kept_by_giver

  kept_in_person = tx.keeps_rule(
    "nobody takes a step of a swap for someone else",
    swap_rules.is_each_step_taken_in_person(before, after, tx),
  )
  proved require kept_in_person

  kept_told_why = tx.keeps_rule(
    "an asker is told why their request ended",
    swap_rules.is_each_asker_told_why(before, after, tx),
  )
  proved require kept_told_why
}

// These bind every change, and the rows that an earlier release saved as well.
pub fn for_every_saved_row(before: State, after: State, edit checks: Checks) {
  kept_impartial = checks.keeps_rule(
    "nobody vouches for a brood that earns them points",
    rules.is_kept_by_each_brood(before, after, rules.is_vouched_impartially),
  )
  proved require kept_impartial

  kept_old_enough = checks.keeps_rule(
    "fry that are too young don't score",
    rules.is_kept_by_each_brood(before, after, rules.was_old_enough),
  )
  proved require kept_old_enough

  kept_once =
    checks.keeps_rule("a member scores a species once", rules.is_each_scored_once(before, after))
  proved require kept_once

  kept_offered_once = checks.keeps_rule(
    "a member has one open offer of a species",
    swap_rules.is_each_offered_once(before, after),
  )
  proved require kept_offered_once

  kept_in_stock = checks.keeps_rule(
    "every open offer's giver keeps that species",
    swap_rules.is_each_giver_keeping(before, after),
  )
  proved require kept_in_stock

  kept_broods = checks.keeps_rule(
    "each member and species that a brood names exists",
    references.are_new_broods_whole(before, after),
  )
  proved require kept_broods

  kept_tanks = checks.keeps_rule(
    "each member and species that a tank names exists",
    references.are_new_tanks_whole(before, after),
  )
  proved require kept_tanks

  kept_offers = checks.keeps_rule(
    "each member and species that an offer names exists",
    references.are_new_offers_whole(before, after),
  )
  proved require kept_offers

  kept_members = checks.keeps_rule(
    "a member whom a row names isn't removed",
    references.does_each_named_member_stay(before, after),
  )
  proved require kept_members

  kept_species = checks.keeps_rule(
    "a species is never taken off the list",
    references.does_each_species_stay(before, after),
  )
  proved require kept_species

  // The proof of `are_whole`, in state.stet, isn't found in one piece, so these are its parts.
  proved require if references.are_broods_whole(before) and checks.have_passed() {
    references.are_broods_whole(after)
  }

  proved require if references.are_tanks_whole(before) and checks.have_passed() {
    references.are_tanks_whole(after)
  }

  proved require if references.are_offers_whole(before) and checks.have_passed() {
    references.are_offers_whole(after)
  }
}
