// A member as they're saved, apart from their account.
import server/store
import ./names

// A form shows the message that follows each `where`.
pub type UserName = Text
  where not it.is_blank() and it.char_count() <= 40, "Enter a name of up to 40 characters."

// This is saved under its account's id. `has_left` is true while that account is disabled.
pub data Profile { name: UserName, has_left: Bool = false }

// No index of names is unique, since earlier releases could save namesakes, and a board that has
// some must still start. A rule stops any new one.
pub data ProfileIndexes { name: store.Index<Text> }

pub ProfileIndexes is store.Indexes<Text, Profile> {
  fn add_keys(edit self, _id: Text, profile: Profile) {
    // The rule about names goes by this index, so it mustn't miss a profile.
    claim @name.has(names.key_of(profile.name))

    @name.add(names.key_of(profile.name))
  }
}
