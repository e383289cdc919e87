// Guessing which of a breeder's stock a brood's parents were.
import time { Date }

// An entry of stock, with the species that its tank is for.
pub data SpeciesEntry { species_id: Text, supplier_id: Text?, day: Date }

// Gives the latest entry of the species that's dated on or before the hatch date. `entries` has
// each species' in the order that they were made, and the last wins a tie.
pub fn likeliest(entries: [SpeciesEntry], species_id: Str, hatched_on: Date) -> SpeciesEntry? {
  claim if result is some(chosen) {
    any at in 0..entries.size {
      entries[at] == chosen and fits(chosen, species_id, hatched_on) and every i, other in entries {
        if fits(other, species_id, hatched_on) {
          other.day < chosen.day or (other.day == chosen.day and i <= at)
        }
      }
    }
  } else {
    every it in entries { not fits(it, species_id, hatched_on) }
  }

  earlier = entries.filter(it => it.species_id == species_id and it.day <= hatched_on)
  latest = (try earlier.max_by(it => it.day)).day
  entries.last_where(it => it.species_id == species_id and it.day == latest)
}

spec fn fits(entry: SpeciesEntry, species_id: Str, hatched_on: Date) -> Bool {
  entry.species_id == species_id and entry.day <= hatched_on
}
