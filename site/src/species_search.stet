// Finding a species by its name, on any screen.
import text_search
import unicode
import ../../src/catalog { ListedSpecies }

// Spaces, punctuation, capitals and accents are ignored. A search may also run from the common name
// on to the Latin one, as in "Guppy (Poecilia reticulata)", if it has a break between them.
pub fn matches(listed: ListedSpecies, search: Str) -> Bool {
  (name, latin_name) = (words_of(listed.species.name), words_of(listed.species.latin_name))
  wanted = words_of(search)
  name.join("").contains(wanted.join(""))
    or latin_name.join("").contains(wanted.join(""))
    or (name + latin_name).join(" ").contains(wanted.join(" "))
}

fn words_of(text: Str) -> List<Text> {
  var spaced = ""
  for char in text_search.fold(text).chars {
    spaced.push_char(if is_break(char) { ' ' } else { char })
  }

  spaced.words().list().map(word => Text(word))
}

// Symbols count as punctuation, since some keyboards give ´ or ` for an apostrophe.
fn is_break(char: Char) -> Bool {
  unicode.is_punctuation_or_symbol(char)
    or unicode.category(char) is :space_separator | :line_separator | :paragraph_separator
      | :control | :format
}
