// The club's list of species.
import server/backend { User }
import ./species { Species }
import ./state { State }

pub data ListedSpecies { key id: Text, species: Species }

// Gives the species in the order of their names.
export query list(_user: User, db: State) -> List<ListedSpecies> {
  listed = db.catalog.all().map(row => ListedSpecies { id: row.key(), species: row.value() })
  listed.sorted_by(it => it.species.name.lower_ascii())
}
