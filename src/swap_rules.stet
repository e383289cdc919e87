// The rules of the swap table, which state.stet applies to every change. Like those in rules.stet,
// they're written apart from the mutations' checks.
import server/saved_state { Tx }
import ./offer { Offer }
import ./state { State }

// ## What's true of every offer

pub fn is_each_offered_once(before: State, after: State) -> Bool {
  after.offers.all_new_values(
    before.offers,
    saved => saved.open_tank(),
    tank => {
      after.offers.count_by(it => it.open, tank else return true) <= 1
    },
  )
}

// ## How an offer may change
// `was` is none for an offer that's being added, and `now` for one that's being removed.

pub fn is_made_and_closed_fairly(was: Offer?, now: Offer?, tx: Tx) -> Bool {
  later = now else return false
  earlier = was else return later.giver_id == tx.user_id
  has_same_terms = later.giver_id == earlier.giver_id
    and later.species_id == earlier.species_id
    and later.bags == earlier.bags
    and later.note == earlier.note

  may_close = later.giver_id == tx.user_id
  has_same_terms and (later.is_open == earlier.is_open or (earlier.is_open and may_close))
}
