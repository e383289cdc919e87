// The club's list of species.
import calls { Edit }
import server/backend { Staff, Tx, User }
import ./access
import ./names
import ./species { Species }
import ./state { State }

pub data ListedSpecies { key id: Text, species: Species }

pub fn listed(db: State, id: Str) -> ListedSpecies {
  found = db.catalog.get(id) else panic("a species is never taken off the list")
  ListedSpecies { id, species: found }
}

// Gives the species in the order of their names.
export query list(_user: User, db: State) -> List<ListedSpecies> {
  db.catalog.all().keys().map(id => listed(db, id)).sorted_by(it => names.key_of(it.species.name))
}

// allow(mass-assignment): the keeper chooses every part of a species.
export mutation add(_keeper: Staff, edit db: State, edit tx: Tx, added: Species) {
  id = tx.new_id()
  check_is_new(db, id, added)
  db.catalog.insert(id, added)
}

// A new grade only applies to broods that are confirmed from now on.
// allow(mass-assignment): the keeper chooses every part of a species.
export mutation update(_keeper: Staff, edit db: State, id: Text, change: Edit<Species>) -> Species {
  changed = change.over(access.species_to_read(db, id))
  check_is_new(db, id, changed)
  db.catalog.put(id, changed)
  changed
}

fn check_is_new(db: State, id: Str, wanted: Species) {
  twin = db.twin_of(id, wanted) else return
  match twin {
    :by_latin_name(other) =>
      fail calls.invalid("That species is already on the list, as {other.name}.")
    :by_name(other) => fail calls.invalid(
      "Another species is called {other.name}. It's listed as {other.latin_name}."
    )
  }
}
