import ./plan { plan_of, week }

test "a reading is for the first coming talk that the listener attends unprepared" {
  weeks = [
    week(2, "ana", explains: "ring field", away: "caro"),
    week(4, "ana", assumes: "ring"),
    week(11, "ana", assumes: "ring", away: "caro"),
    week(18, "ana", assumes: "field ring sheaf", recaps: "field"),
    week(25, "ana", assumes: "field ring"),
  ]

  plan = Plan { ..plan_of(weeks), today: weeks[2].date }
  expect readings(plan, "caro") == [Reading { idea: "ring", missed: weeks[0], needed: weeks[3] }]
  expect readings(plan, "beto").is_empty()
}

test "a speaker reads up on what their own talk assumes or recaps, unless it's off or past" {
  weeks = [
    week(2, "ana", explains: "ring field group module", away: "caro"),
    week(4, "caro", assumes: "module"),
    week(9, "ana", recaps: "group"),
    week(11, "caro", assumes: "module", recaps: "module", away: "caro"),
    week(18, "caro", assumes: "ring group sheaf", recaps: "field ring"),
    week(25, "ana", assumes: "field ring"),
  ]

  plan = Plan { ..plan_of(weeks), today: weeks[2].date }
  expect readings(plan, "caro")
    == ["ring", "field"].map(idea => Reading { idea, missed: weeks[0], needed: weeks[4] })
}
