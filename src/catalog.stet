// The club's list of species.
import calls { Edit }
import server/backend { Staff, Tx, User }
import ./access
import ./names
import ./species { Species }
import ./state { State }

pub data ListedSpecies { key id: Text, species: Species }

pub fn listed(db: State, id: Str) -> ListedSpecies {
  found = db.catalog.get(id) else panic("a species is never taken off the list")
  ListedSpecies { id, species: found }
}

// Gives the species in the order of their names.
export query list(_user: User, db: State) -> List<ListedSpecies> {
  db.catalog.all().keys().map(id => listed(db, id)).sorted_by(it => names.key_of(it.species.name))
}

// allow(mass-assignment): the keeper chooses every part of a species.
export mutation add(_keeper: Staff, edit db: State, edit tx: Tx, added: Species) {
  id = tx.new_id()
  check_is_new(db, id, added)
  db.catalog.insert(id, added)
}

// A new grade only applies to broods that are confirmed from now on.
// allow(mass-assignment): the keeper chooses every part of a species.
export mutation update(_keeper: Staff, edit db: State, id: Text, change: Edit<Species>) -> Species {
  changed = change.over(access.species_to_read(db, id))
  check_is_new(db, id, changed)
  db.catalog.put(id, changed)
  changed
}

fn check_is_new(db: State, id: Str, wanted: Species) {
  twin = twin_of(db, id, wanted) else return
  match twin {
    :by_latin_name(other) =>
      fail calls.invalid("That species is already on the list, as {other.name}.")
    :by_name(other) => fail calls.invalid(
      "Another species is called {other.name}. It's listed as {other.latin_name}."
    )
  }
}

pub type Twin = by_name(Species) | by_latin_name(Species)

// The species that `wanted` would repeat if it were saved under `id`. It may keep a name that it
// already shares, as it can if an earlier release saved it.
pub fn twin_of(db: State, id: Str, wanted: Species) -> Twin? {
  (name, latin_name) = (names.key_of(wanted.name), names.key_of(wanted.latin_name))
  saved = db.catalog.get(id)
  if saved.map(it => names.key_of(it.latin_name)) != latin_name
      and db.catalog.all_with_key(it => it.latin_name, latin_name).values() is [other, ..] {
    return :by_latin_name(other)
  }

  if saved.map(it => names.key_of(it.name)) != name
      and db.catalog.all_with_key(it => it.name, name).values() is [other, ..] {
    return :by_name(other)
  }

  none
}

pub spec fn has_no_new_twins(db: State, before: State) -> Bool {
  every key: Text {
    db.catalog.rows_with(it => it.name, key).size()
        <= max(1, before.catalog.rows_with(it => it.name, key).size())
      and db.catalog.rows_with(it => it.latin_name, key).size()
        <= max(1, before.catalog.rows_with(it => it.latin_name, key).size())
  }
}
