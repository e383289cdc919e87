import unicode

// Two names are the same if their keys are, whatever their capitals and spacing.
pub fn key_of(name: Str) -> Text { unicode.name_key(name).replace(" ", "") }

expect key_of(" Poecilia  WINGEI") == key_of("poecilia wingei")
expect key_of("Ann") != key_of("Ann B")
