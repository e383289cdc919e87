// What members say about their own tanks, apart from logging broods.
import calls
import time { Date }
import server/backend { Tx, User }
import ../share/parents { Stock }
import ./access { Caller }
import ./calendar
import ./closing { Closing }
import ./quotas
import ./state { Arrival, State, Stopping, Tank }
import ./swap

// This catches a mistyped year, which would put the stock at the start of its line.
const earliest_year = 1950

pub spec fn has_entry(db: State, species_id: Text, member_id: Text, entry: Arrival) -> Bool {
  db.tanks.row((species_id, member_id)) is some(tank) and tank.arrivals.has(entry)
}

// All of the user's entries of stock, with each species' in the order that they were made.
export query mine(user: User, db: State) -> List<Stock> {
  db.catalog.all().keys().flat_map(species_id => {
    arrivals = db.tanks.get((species_id, user.id))?.arrivals else []
    arrivals.map(it => Stock { species_id, supplier_id: it.supplier_id, day: it.day })
  })
}

// Records that the caller keeps a species, and where it came from. An entry is known by its source
// and its day, so giving both again adds nothing.
export mutation add_arrival(
  edit db: State,
  edit tx: Tx,
  species_id: Text,
  supplier_id: Text?,
  day: Date,
) {
  claim identical(db, State { ..old db, tanks: db.tanks })

  // Every earlier entry stays, and the only new one is as it was typed.
  claim db.tanks.differs_only_at(old db.tanks, (species_id, tx.user_id))
  claim every entry: Arrival {
    has_entry(db, species_id, tx.user_id, entry)
      == (has_entry(old db, species_id, tx.user_id, entry)
        or (succeeds and entry == Arrival { supplier_id, day }))
  }

  // That would hold if every entry were refused, so this says when one is taken.
  claim succeeds
    == ((old db).catalog.has(species_id)
      and (if supplier_id is some(id) { id != tx.user_id and (old db).profiles.has(id) })
      and day.year >= 1950
      and day <= calendar.today(tx.now)
      and (if (old db).tanks.row((species_id, tx.user_id)) is some(was) {
        was.arrivals.size < quotas.entries_in_a_tank
          or was.arrivals.has(Arrival { supplier_id, day })
      }))

  caller = Caller.making(db, tx)
  var tank = own_tank(db, caller.id, species_id)
  access.check_supplier(db, caller, supplier_id)
  if day > caller.today {
    fail calls.invalid("That day hasn't come yet.", field: "day")
  }

  if day.year < earliest_year {
    fail calls.invalid("That's before {earliest_year}. Check the year.", field: "day")
  }

  arrival = Arrival { supplier_id, day }
  if not tank.arrivals.has(arrival) {
    if tank.arrivals.size >= quotas.entries_in_a_tank {
      fail calls.invalid(
        "You can have {quotas.entries_in_a_tank} entries of a species. Remove an old one first."
      )
    }

    tank.arrivals.push(arrival)
  }

  if edit tank.stopping is some(stopping) and not stopping.since.has(:entry(arrival)) {
    stopping.since.push(:entry(arrival))
  }

  db.tanks.put((species_id, caller.id), tank)
}

// For an entry that was made by mistake.
export mutation remove_arrival(
  edit db: State,
  edit tx: Tx,
  species_id: Text,
  mistake: Arrival,
  agreed: Closing? = none,
) {
  // That entry goes, and no other.
  claim db.tanks.differs_only_at(old db.tanks, (species_id, tx.user_id))
  claim every entry: Arrival {
    has_entry(db, species_id, tx.user_id, entry)
      == (has_entry(old db, species_id, tx.user_id, entry) and (fails or entry != mistake))
  }

  claim identical(db, State { ..old db, tanks: db.tanks, offers: db.offers })
  claim if succeeds {
    swap.is_closed_unless_kept(old db, db, (species_id, tx.user_id))
  } else {
    identical(db, old db)
  }

  claim closing.closes_nothing_unasked(old db, db, (species_id, tx.user_id), agreed)

  caller = Caller.making(db, tx)
  var tank = own_tank(db, caller.id, species_id)
  closing.check_agreed(db, (species_id, caller.id), :take_back(:entry(mistake)), agreed)
  tank.arrivals.retain(arrival => arrival != mistake)
  if edit tank.stopping is some(stopping) { stopping.since.retain(it => it != :entry(mistake)) }
  db.tanks.put((species_id, caller.id), tank)
  swap.close_unless_kept(edit db, species_id, caller.id)
}

export mutation set_stopped(
  edit db: State,
  edit tx: Tx,
  species_id: Text,
  has_stopped: Bool,
  agreed: Closing? = none,
) {
  claim closing.closes_nothing_unasked(old db, db, (species_id, tx.user_id), agreed)

  caller = Caller.making(db, tx)
  tank = own_tank(db, caller.id, species_id)
  if has_stopped {
    closing.check_agreed(db, (species_id, caller.id), :stop, agreed)
  }

  stopping: Stopping? = if has_stopped {
    Stopping { last_brood_number: db.last_brood_number }
  } else {
    none
  }

  db.tanks.put((species_id, caller.id), Tank { ..tank, stopping })
  swap.close_unless_kept(edit db, species_id, caller.id)
}

fn own_tank(db: State, member_id: Text, species_id: Text) -> Tank {
  _ = access.species_to_read(db, species_id)
  db.tanks.get((species_id, member_id)) else Tank {}
}
