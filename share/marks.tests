import ./plan { plan_of, week }

test "an older talk that both explains and assumes an idea has it flagged, as its page does" {
  plan = plan_of([week(4, "ana", explains: "ring", assumes: "ring")])
  expect marks(plan, plan.weeks[0], "ring") == [:flagged, :explained]
}

test "a recap of an idea that the talk doesn't assume isn't flagged" {
  plan = plan_of([week(4, "ana", recaps: "ring")])
  expect marks(plan, plan.weeks[0], "ring") == [:recapped]
}
