import ./plan { Sketch, names_of, plan_of, sketched, week }

fn summary(list: [Need]) -> List<Text> { list.map(it => "{it.idea}: {names_of(it.unheard)}") }

test "ideas are ranked by who missed them, leaving out the speaker and those who are away" {
  plan = plan_of([
    week(4, "ana", explains: "group coset", away: "beto dani"),
    week(11, "ana", explains: "ring", away: "caro beto"),
    week(18, "beto", explains: "field"),
    week(25, "beto", assumes: "field group ring coset", away: "dani"),
  ])

  briefing = brief(plan, plan.weeks[3])
  expect summary(briefing.ranked) == ["ring: caro", "field: ", "group: ", "coset: "]
  expect briefing.unexplained.is_empty()
}

test "an earlier recap teaches those who attend it, and a talk's own recap closes its gaps" {
  plan = plan_of([
    week(4, "ana", explains: "ring", away: "beto caro dani"),
    week(11, "beto", assumes: "ring", recaps: "ring", away: "dani"),
    week(18, "ana", assumes: "ring"),
  ])

  expect summary(brief(plan, plan.weeks[1]).ranked) == ["ring: caro"]
  expect summary(brief(plan, plan.weeks[2]).ranked) == ["ring: dani"]
  expect plan.weeks.map(it => gap_count(plan, it)) == [0, 0, 1]
}

test "an idea is flagged if it's explained later, only recapped, or never mentioned" {
  plan = plan_of([
    week(4, "ana", recaps: "set", away: "dani"),
    week(11, "ana", assumes: "ring set sheaf"),
    week(18, "beto", explains: "ring"),
  ])

  briefing = brief(plan, plan.weeks[1])
  expect briefing.ranked.is_empty()
  expect summary(briefing.unexplained)
    == ["ring: beto caro dani", "set: dani", "sheaf: beto caro dani"]
}

test "earlier goes by the date, whatever order the weeks are listed in" {
  plan = plan_of([week(18, "ana", assumes: "ring"), week(4, "ana", explains: "ring", away: "caro")])
  expect summary(brief(plan, plan.weeks[0]).ranked) == ["ring: caro"]
}

test "past weeks' gaps aren't counted as coming" {
  weeks = [week(4, "ana", assumes: "ring"), week(11, "ana", assumes: "ring", away: "caro")]
  expect coming_gaps(plan_of(weeks)) == 5
  expect coming_gaps(Plan { ..plan_of(weeks), today: weeks[1].date }) == 2
  expect coming_gaps(plan_of([])) == 0
}

// The model goes through the term once, and keeps a notebook for each member.
test "the counts match a walk through the term" (sketches: List<Sketch>) {
  plan = sketched(sketches)
  var notebooks = Set<(Text, Text)>()
  for current in plan.weeks {
    talk = current.talk else continue
    present = plan.members.filter(it => not current.away.has(it.id))
    for found in needs(plan, current) {
      lost = present.filter(it => it != talk.speaker and not notebooks.has((it.id, found.idea)))
      expect found.unheard == lost
    }

    if not present.has(talk.speaker) { continue }
    for member in present {
      for idea in talk.explains + talk.recaps { _ = notebooks.add((member.id, idea)) }
    }
  }
}
