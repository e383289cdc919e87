// These tests break each rule in `State.rules` on purpose. The mutations never do, so nothing else
// would notice if a rule were weakened or removed.
import ./standard_species

// Returns whether the rules let `user_id` make this edit, starting from an empty State.
fn is_allowed(user_id: Str, role: Int = 0, make_edit: fn(edit State)) -> Bool {
  var before = State {}
  var after = copy before, tx = saved_state.fake_tx(user_id, Moment.epoch(), role)
  make_edit(edit after)
  saved_state.run_rules(before, after, edit tx)
  tx.broken_rule is none  // It's an Error, whose text() is the rule's message, or else its name.
}

test "only the keeper changes someone else's profile" {
  expect is_allowed("ann", current => current.profiles.put("ann", Profile { name: "Ann" }))
  expect not is_allowed("bo", current => current.profiles.put("ann", Profile { name: "Ann" }))
  expect is_allowed("bo", Role.keeper.rank(), current => current.profiles.put("ann", Profile {
    name: "Ann",
  }))
}

test "only the keeper changes the species list" {
  expect is_allowed("bo", Role.keeper.rank(), current => standard_species.add_all(edit current))
  expect not is_allowed("bo", current => standard_species.add_all(edit current))
}
