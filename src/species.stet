// A species on the club's list.
import json { Json }
import server/store
import ../share/club { Grade }
import ../share/looks { Look }
import ./names

pub type SpeciesName = Text
  where not it.is_blank() and it.char_count() <= 60, "Enter a name of up to 60 characters."

pub data Species { name: SpeciesName, latin_name: SpeciesName, grade: Grade, look: Look }

// Every member may see all of a species, so it goes to the page as it is.
pub Species is Json

// A species that was listed twice could be scored twice.
pub data SpeciesIndexes { name: store.Index<Text>, latin_name: store.Index<Text> }

pub SpeciesIndexes is store.Indexes<Text, Species> {
  fn add_keys(edit self, _id: Text, listed: Species) {
    // The rule about that goes by these indexes, so they mustn't miss a species.
    claim @name.has(names.key_of(listed.name)) and @latin_name.has(names.key_of(listed.latin_name))

    @name.add(names.key_of(listed.name))
    @latin_name.add(names.key_of(listed.latin_name))
  }
}
