// These tests break each rule in `State.rules` on purpose. The mutations never do, so nothing else
// would notice if a rule were weakened or removed. The same works for a rule that you add.

// Returns whether the rules let `user_id` make this edit, starting from a State that is empty.
fn is_allowed(user_id: Str, role: Int = 0, make_edit: fn(edit State)) -> Bool {
  before = State {}
  var after = copy before, tx = saved_state.fake_tx(user_id, Moment.epoch(), role)
  make_edit(edit after)
  saved_state.run_rules(before, after, edit tx)
  tx.broken_rule is none  // It's an Error, whose text() is the rule's message, or else its name.
}

test "only the secretary changes another volunteer" {
  expect is_allowed("ann", current => current.volunteers.put("ann", Volunteer { name: "Ann" }))
  expect not is_allowed("bo", current => current.volunteers.put("ann", Volunteer { name: "Ann" }))
  expect is_allowed("bo", secretary_rank, current => current.volunteers.put("ann", Volunteer {
    name: "Ann",
  }))
}

fn someone() -> Member {
  Member { name: "Mo", phone: "", due: time.date(Moment.epoch()), hint: "" }
}

test "only the secretary changes the list of members" {
  expect is_allowed("sue", secretary_rank, current => current.members.put("mo", someone()))
  expect not is_allowed("ann", current => current.members.put("mo", someone()))
}
