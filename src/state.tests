// These tests break each rule in `State.rules` on purpose. The mutations never do, so nothing else
// would notice if a rule were weakened or removed.

// Returns whether the rules let `user_id` make this edit, starting from a State in which Ann has
// one talk.
fn is_allowed(user_id: Str, role: Int = 0, make_edit: fn(edit State)) -> Bool {
  var before = State {}
  before.talks.insert("rings", talk_by("ann"))
  var after = copy before, tx = saved_state.fake_tx(user_id, Moment.epoch(), role)
  make_edit(edit after)
  saved_state.run_rules(before, after, edit tx)
  tx.broken_rule is none  // It's an Error, whose text() is the rule's message, or else its name.
}

test "only staff can set someone else's name" {
  expect is_allowed("ann", current => current.names.put("ann", "Ann"))
  expect not is_allowed("bo", current => current.names.put("ann", "Ann"))
  expect is_allowed("bo", Role.staff.rank(), current => current.names.put("ann", "Ann"))
}

fn talk_by(speaker_id: Str, title: Title = "Rings") -> Talk { Talk { speaker_id, title } }

test "only its speaker writes, changes or deletes a talk" {
  expect is_allowed(
    "ann",
    db => db.talks.put(each("rings", "new"), talk_by("ann", title: "Fields")),
  )
  expect is_allowed("ann", db => db.talks.remove("rings"))
  expect not is_allowed("ann", db => db.talks.put("rings", talk_by("bo")))
  expect not is_allowed("bo", db => db.talks.put("new", talk_by("ann")))
  expect not is_allowed(
    "bo",
    db => db.talks.put("rings", talk_by(each("ann", "bo"), title: "Mine")),
  )
  expect not is_allowed("bo", db => db.talks.remove("rings"))
}
