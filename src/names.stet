import unicode

// Two names are the same if their keys are, which have only their letters, digits and accents.
pub fn key_of(name: Str) -> Text {
  var kept = ""
  for char in name.chars {
    if not is_unseen(char) and not unicode.is_punctuation_or_symbol(char) { kept.push_char(char) }
  }

  unicode.name_key(unicode.nfkc(kept))
}

// Pasted text often has a tab, a no-break space or a soft hyphen, which a reader can't make out.
fn is_unseen(char: Char) -> Bool {
  unicode.is_default_ignorable(char)
    or unicode.category(char) is :space_separator | :line_separator | :paragraph_separator
      | :control
}

expect key_of(" Poecilia  WINGEI") == key_of("poecilia wingei")
expect key_of("Ann") != key_of("Ann B")

test "a space or a mark that can't be seen doesn't make a new name" {
  unseen = each("\t", "\n", "\u{a0}", "\u{2009}", "\u{2028}", " \u{200b}", "\u{ad} ")
  expect key_of("Ann{unseen}Lee") == key_of("Ann Lee")
}

test "no punctuation or symbol makes a new name" {
  for code in 0..0x3100 {
    char = Char(code)
    if unicode.is_punctuation_or_symbol(char) {
      expect key_of("O{char}Brien{char}") == key_of("O'Brien")
    }
  }
}

test "a letter is the same in any width or style" {
  expect key_of(each("Ｂｏ", "𝖡𝗈", "𝐁𝐨")) == key_of("Bo")
}

test "a letter, a digit or an accent does make a new name" {
  expect key_of("Rene{each("e", "2", "\u{301}", "李")}") != key_of("Rene")
}
