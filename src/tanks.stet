// What members say about their own tanks, apart from logging broods.
import calls
import time { Date }
import server/backend { Tx, User }
import ../share/parents { SpeciesEntry }
import ./access { Caller }
import ./calendar
import ./closing { Closing, Retreat }
import ./keeping
import ./quotas
import ./state { State }
import ./tank { Entry, MemberId, SpeciesId, Tank, TankKey }

// This catches a mistyped year, which would put the stock at the start of its line.
const earliest_year = 1950

pub spec fn has_entry(db: State, key: TankKey, entry: Entry) -> Bool {
  db.tanks.row(key) is some(tank) and tank.entries.has(entry)
}

// All of the user's entries of stock, with each species' in the order that they were made.
export query mine(user: User, db: State) -> List<SpeciesEntry> {
  db.catalog.all().keys().flat_map(species_id => {
    entries = db.tanks.get((SpeciesId(species_id), MemberId(user.id)))?.entries else []
    entries.map(it => SpeciesEntry { species_id, supplier_id: it.supplier_id, day: it.day })
  })
}

// Records that the caller keeps a species, and where it came from. An entry is known by its source
// and its day, so giving both again adds nothing.
export mutation add_arrival(
  edit db: State,
  edit tx: Tx,
  species_id: Text,
  supplier_id: Text?,
  day: Date,
) {
  spec own = (SpeciesId(species_id), MemberId(old tx.user_id))
  claim identical(db, State { ..old db, tanks: db.tanks })

  // Every earlier entry stays, and the only new one is as it was typed.
  claim db.tanks.differs_only_at(old db.tanks, own)
  claim every entry: Entry {
    has_entry(db, own, entry)
      == (has_entry(old db, own, entry) or (succeeds and entry == Entry { supplier_id, day }))
  }

  // That would hold if every entry were refused, so this says when one is taken.
  claim succeeds
    == ((old db).catalog.has(species_id)
      and (if supplier_id is some(id) { id != tx.user_id and (old db).profiles.has(id) })
      and day.year >= 1950
      and day <= calendar.today(tx.now)
      and (if (old db).tanks.row(own) is some(was) {
        was.entries.size < quotas.entries_in_a_tank or was.entries.has(Entry { supplier_id, day })
      }))

  caller = Caller.making(db, tx)
  key = own_key(db, caller, species_id)
  var tank = db.tanks.get(key) else Tank {}
  access.check_supplier(db, caller, supplier_id)
  if day > caller.today {
    fail calls.invalid("That day hasn't come yet.", field: "day")
  }

  if day.year < earliest_year {
    fail calls.invalid("That's before {earliest_year}. Check the year.", field: "day")
  }

  entry = Entry { supplier_id, day }
  if tank.entries.size >= quotas.entries_in_a_tank and not tank.entries.has(entry) {
    fail calls.invalid(
      "You can have {quotas.entries_in_a_tank} entries of a species. Remove an old one first."
    )
  }

  keeping.add_entry(edit tank, entry)
  db.tanks.put(key, tank)
}

// For an entry that was made by mistake.
export mutation remove_arrival(
  edit db: State,
  edit tx: Tx,
  species_id: Text,
  mistake: Entry,
  agreed: Closing? = none,
) {
  spec own = (SpeciesId(species_id), MemberId(old tx.user_id))

  // That entry goes, and no other.
  claim db.tanks.differs_only_at(old db.tanks, own)
  claim every entry: Entry {
    has_entry(db, own, entry) == (has_entry(old db, own, entry) and (fails or entry != mistake))
  }

  claim identical(db, State { ..old db, tanks: db.tanks, offers: db.offers })
  claim if succeeds {
    closing.is_closed_unless_kept(old db, db, own)
  } else {
    identical(db, old db)
  }

  claim closing.closes_nothing_unasked(old db, db, own, agreed)

  caller = Caller.making(db, tx)
  key = own_key(db, caller, species_id)
  var tank = db.tanks.get(key) else Tank {}
  keeping.remove_entry(edit tank, mistake)
  closing.change_tank(
    edit db,
    key,
    :take_back(:entry(mistake)),
    agreed,
    board => board.tanks.put(key, tank),
  )
}

export mutation set_stopped(
  edit db: State,
  edit tx: Tx,
  species_id: Text,
  has_stopped: Bool,
  agreed: Closing? = none,
) {
  spec own = (SpeciesId(species_id), MemberId(old tx.user_id))
  claim closing.closes_nothing_unasked(old db, db, own, agreed)

  caller = Caller.making(db, tx)
  key = own_key(db, caller, species_id)
  var tank = db.tanks.get(key) else Tank {}
  keeping.set_stopped(edit tank, has_stopped, db.last_brood_number)
  retreat: Retreat? = if has_stopped { :stop } else { none }
  closing.change_tank(edit db, key, retreat, agreed, board => board.tanks.put(key, tank))
}

fn own_key(db: State, caller: Caller, species_id: Text) -> TankKey {
  _ = access.species_to_read(db, species_id)
  (SpeciesId(species_id), MemberId(caller.id))
}
