// These tests break each rule in `State.rules` on purpose. The mutations never do, so nothing else
// would notice if a rule were weakened or removed.

// Returns whether the rules let Kofi make this edit, if he had this role.
fn is_allowed(role: Role, make_edit: fn(edit State)) -> Bool {
  before = State {}
  var after = copy before, tx = saved_state.fake_tx("kofi", Moment.epoch(), role.rank())
  make_edit(edit after)
  saved_state.run_rules(before, after, edit tx)
  tx.broken_rule is none
}

test "only the master can set someone else's name" {
  expect is_allowed(:apprentice, current => current.names.put("kofi", "Kofi"))
  expect not is_allowed(:apprentice, current => current.names.put("ama", "Ama"))
  expect is_allowed(:master, current => current.names.put("ama", "Ama"))
}
