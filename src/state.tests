// These tests break each rule in `State.rules` on purpose. The mutations never do, so nothing else
// would notice if a rule were weakened or removed.

import ./cars { corolla }

// Returns whether the rules let Kofi make this edit, if he had this role. The yard has one car.
fn is_allowed(role: Role, make_edit: fn(edit State)) -> Bool {
  var before = State {}
  before.cars.insert("car", Car { details: corolla(), booked_at: Moment.epoch() })
  before.history.insert(("car", "1"), entry_by("kofi"))
  var after = copy before, tx = saved_state.fake_tx("kofi", Moment.epoch(), role.rank())
  make_edit(edit after)
  saved_state.run_rules(before, after, edit tx)
  tx.broken_rule is none
}

test "only the master can set someone else's name" {
  expect is_allowed(:apprentice, current => current.names.put("kofi", "Kofi"))
  expect not is_allowed(:apprentice, current => current.names.put("ama", "Ama"))
  expect is_allowed(:master, current => current.names.put("ama", "Ama"))
}

fn entry_by(author_id: Str) -> Entry { Entry { author_id, at: Moment.epoch(), text: "did it" } }

test "every change to a car is in its history" {
  car = Car { details: corolla("AS 1-20"), booked_at: Moment.epoch() }
  expect not is_allowed(:master, current => current.cars.put(each("car", "new"), car))
}

test "the history is only added to, and in one's own name" {
  expect is_allowed(:apprentice, current => current.history.put(("car", "2"), entry_by("kofi")))
  expect not is_allowed(:master, current => current.history.put(("car", "2"), entry_by("ama")))
  expect not is_allowed(:master, current => current.history.remove(("car", "1")))
}
