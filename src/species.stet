// A species on the club's list.
import json { Json }
import ../share/club { Grade }
import ../share/looks { Look }

pub type SpeciesName = Text
  where not it.is_blank() and it.char_count() <= 60, "Enter a name of up to 60 characters."

pub data Species { name: SpeciesName, latin_name: SpeciesName, grade: Grade, look: Look }

// Every member may see all of a species, so it goes to the page as it is.
pub Species is Json
