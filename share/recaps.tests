import ./plan { Idea, Sketch, names_of, plan_of, sketched, week }

fn summary(found: [Effect]) -> List<Text> {
  found.map(it => "{it.later.date.day}: {names_of(it.without_recap)} > {names_of(it.with_recap)}")
}

test "a recap helps later talks that assume the idea, until another recap takes over" {
  plan = plan_of([
    week(2, "ana", assumes: "ring"),
    week(4, "ana", explains: "ring", away: "beto caro dani"),
    week(11, "beto", assumes: "ring", away: "dani"),
    week(16, "ana", assumes: "field"),
    week(18, "ana", assumes: "ring", recaps: "ring", away: "caro"),
    week(25, "ana", assumes: "ring"),
  ])

  found = effects(plan, plan.weeks[2], "ring")
  expect summary(found) == ["18: beto dani > dani", "25: caro > "]
  expect found.map(it => names_of(it.helped())) == ["beto", "caro"] and total_helped(found) == 2
}

test "the extras are what only later talks need, and what's recapped already" {
  plan = plan_of([
    week(4, "ana", explains: "group ring field module", away: "caro"),
    week(11, "ana", assumes: "field", recaps: "field set"),
    week(18, "ana", assumes: "group ring field sheaf"),
    week(25, "ana", assumes: "ring"),
  ])

  expect extras(plan, plan.weeks[1]) == ["ring", "group", "set"]
}

test "only three extras are offered, but every recap is listed" {
  plan = plan_of([
    week(4, "ana", explains: "a b c d e", away: "caro"),
    week(11, "ana", recaps: "e"),
    week(18, "ana", assumes: "a b c d e"),
    week(25, "ana", assumes: "d"),
  ])

  expect extras(plan, plan.weeks[1]) == ["d", "a", "b", "e"]
}

// The plan as it would be if the talk in one week did or didn't recap an idea.
fn what_if(take plan: Plan, at: Int, idea: Str, is_recapped: Bool) -> Plan {
  if edit plan.weeks[at].talk is some(talk) {
    talk.recaps.retain(it => it != idea)
    if is_recapped { talk.recaps.push(idea) }
  }

  plan
}

test "what's foretold is what later speakers are then shown" (sketches: List<Sketch>, idea: Idea) {
  plan = sketched(sketches)
  for at, current in plan.weeks {
    if current.talk is none or current.explains(idea.name) { continue }
    (without, added) = (what_if(plan, at, idea.name, false), what_if(plan, at, idea.name, true))
    for found in effects(plan, current, idea.name) {
      expect found.without_recap == hearing.unheard(without, found.later, idea.name)
      expect found.with_recap == hearing.unheard(added, found.later, idea.name)
    }
  }
}
