// These tests break each rule in `State.rules` on purpose. The mutations never do, so nothing else
// would notice if a rule were weakened or removed.

// Returns whether the rules let `user_id` make this edit, starting from a State in which Ann has
// one talk and a row of absences, and there's one open week.
fn is_allowed(user_id: Str, role: Role = :member, make_edit: fn(edit State)) -> Bool {
  var before = State {}
  before.talks.insert("rings", talk_by("ann"))
  before.weeks.insert(day, Week {})
  before.people.insert("ann", Person { name: "A", joined: day })
  before.attendance.insert("ann", Private("ann", Attendance {}))
  var after = copy before, tx = saved_state.fake_tx(user_id, Moment.epoch(), role.rank())
  make_edit(edit after)
  saved_state.run_rules(before, after, edit tx)
  tx.broken_rule is none  // It's an Error, whose text() is the rule's message, or else its name.
}

const day = Date { year: 2027, month: 3, day: 4 }

test "only an organizer can name someone else" {
  ann = Person { name: "Ann", joined: day }
  expect is_allowed("ann", db => db.people.put("ann", ann))
  expect not is_allowed("bo", db => db.people.put("ann", ann))
  expect is_allowed("bo", :organizer, db => db.people.put("ann", ann))
}

test "only an organizer lets people in" {
  role = each(Role.all)
  var tx = saved_state.fake_tx("ann", Moment.epoch(), role.rank())
  bo = members.add_account(edit tx, "bo", members.no_password(), database).to_member()
  members.set_role(edit tx, bo.id, Role.member.rank(), members.allowed_by_app(), database)
  saved_state.run_rules(State {}, State {}, edit tx)
  expect (tx.broken_rule is none) == (role is :organizer)
}

test "someone who is waiting changes nothing" {
  expect not is_allowed("ann", :waiting, db => db.talks.put("new", talk_by("ann")))
  expect not is_allowed("ann", :waiting, db => db.talks.remove("rings"))
  expect not is_allowed("ann", :waiting, db => mark_away(edit db, "ann"))
}

fn talk_by(speaker_id: Str, title: Title = "Rings") -> Talk { Talk { speaker_id, title } }

test "only its speaker writes, changes or deletes a talk" {
  expect is_allowed(
    "ann",
    db => db.talks.put(each("rings", "new"), talk_by("ann", title: "Fields")),
  )
  expect is_allowed("ann", db => db.talks.remove("rings"))
  expect not is_allowed("ann", db => db.talks.put("rings", talk_by("bo")))
  expect not is_allowed("bo", db => db.talks.put("new", talk_by("ann")))
  expect not is_allowed(
    "bo",
    db => db.talks.put("rings", talk_by(each("ann", "bo"), title: "Mine")),
  )
  expect not is_allowed("bo", each(Role.member, Role.organizer), db => db.talks.remove("rings"))
}

test "only its speaker changes a talk's minutes, lengths or rulings" {
  changed = each(
    Talk { ..talk_by("ann"), minutes: 20 },
    Talk {
      ..talk_by("ann"),
      preferences: [Preference { idea: "Ring", length: 2, is_ruled_out: true }],
    },
  )
  expect is_allowed("ann", db => db.talks.put("rings", changed))
  expect not is_allowed(
    "bo",
    each(Role.member, Role.organizer),
    db => db.talks.put("rings", changed),
  )
}

test "nobody adds a talk while too many of theirs wait" {
  (speaker, room) = each(("ann", 99), ("bo", 100))  // One of Ann's waits already.
  count = each(room, room + 1)
  expect (count == room) == is_allowed(speaker, db => {
    for n in 0..count { db.talks.put("{n}", talk_by(speaker)) }
  })
}

test "a talk doesn't both explain and assume an idea, or both explain and recap it" {
  (id, talk) =
    (each("rings", "new"), Talk { ..talk_by("ann"), explains: ["Ideal", "Módulo libre"] })
  expect is_allowed("ann", db => db.talks.put(id, Talk {
    ..talk,
    assumes: ["Ring"],
    recaps: ["Ring"],
  }))

  clash: IdeaList = ["Ring", each("Módulo libre", "modulo  LIBRE")]
  expect not is_allowed("ann", db => db.talks.put(id, Talk { ..talk, assumes: clash }))
  expect not is_allowed("ann", db => db.talks.put(id, Talk { ..talk, recaps: clash }))
}

test "only an organizer sets the weeks and the order" {
  expect is_allowed("bo", :organizer, db => db.weeks.put(day, Week { talk_id: "rings" }))
  expect not is_allowed("ann", db => db.weeks.put(day, Week { talk_id: "rings" }))
  expect not is_allowed("ann", db => db.weeks.remove(day))
}

test "a change to the weeks changes no talk and no absence, even the organizer's own" {
  expect is_allowed("ann", :organizer, db => db.weeks.remove(day))
  expect not is_allowed("ann", :organizer, db => {
    if each(true, false) {
      db.weeks.remove(day)
    } else {
      db.weeks.put(Date { ..day, month: 4 }, Week {})
    }

    match each(0..4) {
      0 => db.talks.remove("rings")
      1 => db.talks.put("rings", talk_by("ann", title: "Fields"))
      2 => db.attendance.remove("ann")
      else => mark_away(edit db, "ann")
    }
  })
}

test "a week's talk exists" {
  expect not is_allowed("ann", :organizer, db => db.weeks.put(day, Week { talk_id: "gone" }))
}

test "a talk that has a week isn't deleted" {
  var before = State {}
  before.talks.insert("rings", talk_by("ann"))
  before.weeks.insert(day, Week { talk_id: "rings" })
  var after = copy before, tx = saved_state.fake_tx("ann", Moment.epoch(), Role.member.rank())
  after.talks.remove("rings")
  saved_state.run_rules(before, after, edit tx)
  expect tx.broken_rule?.text() == "a talk that has a week isn't deleted"
}

fn mark_away(edit db: State, id: Str) {
  db.attendance.put(id, Private(id, Attendance { is_away: Map.of([day], date => (date, true)) }))
}

test "only a member says whether they're away" {
  role = each(Role.member, Role.organizer)
  expect is_allowed("ann", role, db => mark_away(edit db, "ann"))
  expect not is_allowed("bo", role, db => mark_away(edit db, each("ann", "cy")))
  expect not is_allowed("bo", role, db => db.attendance.remove("ann"))
  expect not is_allowed("bo", role, db => db.attendance.put("bo", Private("ann", Attendance {})))
}

test "the day that someone joined never changes" {
  later = Person { name: "Ann", joined: Date { ..day, month: 4 } }
  expect not is_allowed(each("ann", "bo"), :organizer, db => db.people.put("ann", later))
}

test "the day that someone was let in is set once, by an organizer" {
  waiting = Person { name: "A", joined: day }
  member = Person { ..waiting, let_in: day }
  expect is_allowed("bo", :organizer, db => db.people.put("ann", member))
  expect not is_allowed("ann", each(Role.waiting, Role.member), db => db.people.put("ann", member))

  var before = State {}
  before.people.insert("ann", member)
  var after = copy before, tx = saved_state.fake_tx("bo", Moment.epoch(), Role.organizer.rank())
  after.people.put("ann", Person { ..member, let_in: each(none, some(Date { ..day, month: 4 })) })
  saved_state.run_rules(before, after, edit tx)
  expect tx.broken_rule?.text() == "the day that someone was let in is set once, by an organizer"
}

test "only an organizer names the seminar" {
  expect is_allowed("ann", :organizer, db => db.seminar.name = "Rings")
  expect not is_allowed("ann", db => db.seminar.name = "Rings")
}
