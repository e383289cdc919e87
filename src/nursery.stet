// What a breeder does with their own broods.
import calls { Edit, Seen }
import time { Date }
import server/backend { Now, Tx, User }
import ./access { Caller }
import ./brood { Brood, FryCount, Note, Spawning }
import ./brood_cards { Facts }
import ./closing { Closing, Retreat }
import ./keeping
import ./quotas
import ./state { State }
import ./tank { TankKey }

// This catches a mistyped year, which would make new fry look old enough.
const most_days_back = 365

// A spawning as it's typed, when a species may not have been picked yet.
pub data SpawningForm { species_id: Text?, supplier_id: Text?, hatched_on: Date, note: Note = "" }

fn SpawningForm.new(spawning: Spawning) -> SpawningForm {
  Spawning { species_id, supplier_id, hatched_on, note } = spawning
  SpawningForm { species_id, supplier_id, hatched_on, note }
}

export query entry_to_correct(user: User, now: Now, db: State, id: Text) -> SpawningForm {
  SpawningForm(access.brood_for(db, Caller.viewing(user, now), id, :correct).spawning)
}

// The ids of the species that the user can't score again.
export query scored_species(user: User, db: State) -> List<Text> {
  db.catalog.all().keys().filter(id => db.has_scored(user.id, id))
}

// Returns the new brood's id.
export mutation log(edit db: State, edit tx: Tx, entry: SpawningForm) -> Text {
  caller = Caller.making(db, tx)
  spawning = checked(db, caller, entry, caller.today)
  if db.broods.count_by(it => it.logged, (caller.id, caller.today)) >= quotas.broods_a_day {
    fail calls.invalid("You've logged {quotas.broods_a_day} broods today. Log the rest tomorrow.")
  }

  id = tx.new_id()
  db.last_brood_number += 1
  db.broods.insert(id, Brood {
    breeder_id: caller.id,
    spawning,
    logged_on: caller.today,
    number: db.last_brood_number,
  })

  id
}

export mutation correct(
  edit db: State,
  edit tx: Tx,
  id: Text,
  change: Edit<SpawningForm>,
  agreed: Closing? = none,
) -> SpawningForm {
  claim identical(db, State { ..old db, broods: db.broods, offers: db.offers })
  claim db.broods.differs_only_at(old db.broods, id)

  // It's still the same brood, so it keeps its place among its breeder's stops. It has no points.
  claim if succeeds {
    (old db).broods.row(id) is some(was)
      and db.broods.row(id) is some(now)
      and (now.breeder_id, now.number) == (was.breeder_id, was.number)
      and was.award() is none
      and now.award() is none
  }

  claim if (old db).broods.row(id) is some(was) {
    closing.closes_nothing_unasked(old db, db, was.tank(), agreed)
  }

  caller = Caller.making(db, tx)
  var saved = access.brood_for(db, caller, id, :correct)
  spawning = checked(db, caller, change.over(SpawningForm(saved.spawning)), saved.logged_on)
  is_moved = spawning.species_id != saved.spawning.species_id
  retreat: Retreat? = if is_moved { :take_back(:brood(id)) } else { none }

  // The fry may have been too young when they were counted.
  if spawning.hatched_on != saved.spawning.hatched_on { saved.stage = :growing }
  closing.change_tank(edit db, saved.tank(), retreat, agreed, board => {
    board.broods.put(id, Brood { ..saved, spawning })
  })

  SpawningForm(spawning)
}

// `correct` changes no tank or profile, and no brood's breeder or number. So this covers any run of
// corrections that ends with each brood back at its species.
pub proof fn corrections_leave_no_trace(before: State, after: State, tank: TankKey) {
  require identical(after, State { ..before, broods: after.broods, offers: after.offers })
  require every id: Text {
    after.broods.row(id)?.tank() == before.broods.row(id)?.tank()
      and after.broods.row(id)?.number == before.broods.row(id)?.number
  }

  claim keeping.shows_keeping(after, tank) == keeping.shows_keeping(before, tank)
}

// Counting the fry is what asks the club for a vouch.
export mutation count(edit db: State, edit tx: Tx, seen: Seen<Facts>, fry: FryCount) {
  saved = brood_cards.as_seen(db, Caller.making(db, tx), seen, :count)
  db.broods.put(seen.value.id, Brood { ..saved, stage: :counted(fry) })
}

export mutation mark_lost(edit db: State, edit tx: Tx, seen: Seen<Facts>) {
  claim identical(db, State { ..old db, broods: db.broods })
  claim db.broods.differs_only_at(old db.broods, seen.value.id)
  claim if succeeds {
    (old db).broods.row(seen.value.id) is some(was)
      and db.broods.row(seen.value.id) == Brood { ..was, stage: :lost }
  }

  saved = brood_cards.as_seen(db, Caller.making(db, tx), seen, :mark_lost)
  db.broods.put(seen.value.id, Brood { ..saved, stage: :lost })
}

export mutation delete(edit db: State, edit tx: Tx, seen: Seen<Facts>, agreed: Closing? = none) {
  claim identical(db, State { ..old db, broods: db.broods, offers: db.offers })
  claim db.broods.differs_only_at(old db.broods, seen.value.id)
  claim if succeeds { db.broods.row(seen.value.id) is none }

  // The only offer that can change is the breeder's, which closes if they no longer keep it.
  claim if (old db).broods.row(seen.value.id) is some(was) and succeeds {
    closing.is_closed_unless_kept(old db, db, was.tank())
      and (keeping.has_fish(db, was.tank()) or not db.has_open_offer(was.tank()))
  } else {
    identical(db.offers, old db.offers)
  }

  claim if (old db).broods.row(seen.value.id) is some(was) {
    closing.closes_nothing_unasked(old db, db, was.tank(), agreed)
  }

  saved = brood_cards.as_seen(db, Caller.making(db, tx), seen, :delete)
  closing.change_tank(edit db, saved.tank(), :take_back(:brood(seen.value.id)), agreed, board => {
    board.broods.remove(seen.value.id)
  })
}

fn checked(db: State, caller: Caller, typed: SpawningForm, logged_on: Date) -> Spawning {
  SpawningForm { supplier_id, hatched_on, note, .. } = typed
  species_id = typed.species_id else ""
  if not db.catalog.has(species_id) { fail calls.invalid("Choose a species from the list.") }
  access.check_supplier(db, caller, supplier_id)
  if hatched_on > caller.today {
    fail calls.invalid("That day hasn't come yet. Log the brood once the fry have hatched.")
  }

  if time.days_between(hatched_on, logged_on) > most_days_back {
    fail calls.invalid("A brood has to be logged within a year of hatching. Check the date.")
  }

  Spawning { species_id, supplier_id, hatched_on, note }
}
