// A tank as it's saved. keeping.stet has what it means, and how it's edited.
import time { Date }
import server/store

// A key's two ids have types of their own, so that a swapped pair doesn't compile. It's a tuple,
// and not a record, so that the store can walk one species' tanks.
pub type SpeciesId = distinct Text
pub type MemberId = distinct Text
pub type TankKey = (SpeciesId, MemberId)

pub fn species_of(key: TankKey) -> Str { Str(key.0) }
pub fn owner_of(key: TankKey) -> Str { Str(key.1) }

// An entry of stock. There's no supplier if it came from outside the club.
pub data Entry { supplier_id: Text?, day: Date }

// Something that shows that a member has a species.
pub type Report = entry(Entry) | brood(id: Text)

// A member's latest "I no longer keep it", and what tells the reports since from the earlier ones.
// A brood goes by its number, so it doesn't matter which species it was logged as. `since` has the
// entries, and any broods that overrode the stop before there were numbers.
pub data Stopping { last_brood_number: Int = 0, since: List<Report> = [] }

// What a member has said about keeping one species.
pub data Tank { entries: List<Entry> = [], stopping: Stopping? = none }

pub Tank is store.Row {
  version = 2
  entries as "arrivals"

  fn upgrade(take old: TankV1) -> Tank {
    had_stopped = old.has_stopped or not old.resumed_by.is_empty()
    Tank {
      entries: old.arrivals,
      stopping: if had_stopped { Stopping { since: old.resumed_by } } else { none },
    }
  }
}

// `has_stopped` was false while anything was in `resumed_by`.
data TankV1 { arrivals: List<Entry> = [], has_stopped: Bool = false, resumed_by: List<Report> = [] }

pub TankV1 is store.Row
