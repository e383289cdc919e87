// What a name or a search is made of, and the letter or digit that a reader takes it for.
table Piece   | typed: Str | read_as: Str {
  small_a     | "a"        | "a"
  capital_a   | "A"        | "a"
  small_e     | "e"        | "e"
  accented_e  | "É"        | "e"
  cyrillic    | "Ж"        | "ж"
  digit       | "4"        | "4"
  space       | " "        | ""
  tab         | "\t"       | ""
  no_break    | "\u{a0}"   | ""
  soft_hyphen | "\u{ad}"   | ""
  apostrophe  | "'"        | ""
  curly       | "’"        | ""
  acute       | "´"        | ""
  dash        | "–"        | ""
  full_stop   | "."        | ""
  bracket     | "("        | ""
}

fn typed(pieces: [Piece]) -> Text { pieces.map(it => it.typed).join("") }
fn read_as(pieces: [Piece]) -> Text { pieces.map(it => it.read_as).join("") }

// The x keeps a name from being blank.
fn renamed(take listed: ListedSpecies, name: [Piece], latin_name: [Piece]) -> ListedSpecies {
  listed.species.name = "x{typed(name)}"
  listed.species.latin_name = "{typed(latin_name)}x"
  listed
}

test "a search goes by its letters and digits, and by those of the names" (
  name: [Piece; 8],
  latin_name: [Piece; 8],
  search: [Piece; 5],
  any_species: ListedSpecies,
) {
  listed = renamed(any_species, name, latin_name)
  for size in 0..=search.size {
    wanted = read_as(search[..size])
    is_one_word = search[..size].all(it => not it.read_as.is_empty())
    is_found = matches(listed, typed(search[..size]))
    if read_as(name).contains(wanted) or read_as(latin_name).contains(wanted) {
      expect is_found
    } else if is_one_word or not read_as(name[..] + latin_name).contains(wanted) {
      expect not is_found
    }
  }
}

test "any stretch of a species' two names finds it, even one that runs from one to the other" (
  name: [Piece; 6],
  latin_name: [Piece; 6],
  around: Piece,
  any_species: ListedSpecies,
) {
  listed = renamed(any_species, name, latin_name)
  both = name[..] + [Piece.space] + latin_name
  padding = if around.read_as.is_empty() { around.typed } else { "" }
  for end in 0..=both.size {
    for start in 0..=end {
      expect matches(listed, "{padding}{typed(both[start..end])}{padding}")
    }
  }
}
