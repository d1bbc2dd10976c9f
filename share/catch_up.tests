import ./plan { plan_of, week }

test "a reading is for the first coming talk that the listener attends unprepared" {
  weeks = [
    week(2, "ana", explains: "ring field", away: "caro"),
    week(4, "ana", assumes: "ring"),
    week(11, "ana", assumes: "ring", away: "caro"),
    week(18, "ana", assumes: "field ring sheaf", recaps: "field"),
    week(25, "ana", assumes: "field ring"),
  ]

  plan = Plan { ..plan_of(weeks), today: weeks[2].date }
  expect readings(plan, "caro") == [Reading { idea: "ring", missed: weeks[0], needed: weeks[3] }]
  expect readings(plan, "beto").is_empty()
}
