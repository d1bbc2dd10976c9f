import ./plan { Idea, Sketch, names_of, plan_of, sketched, week }

fn summary(found: [Effect]) -> List<Text> {
  found.map(it => "{it.later.date.day}: {names_of(it.without_recap)} > {names_of(it.with_recap)}")
}

test "a recap helps later talks that assume the idea, until another recap takes over" {
  plan = plan_of([
    week(2, "ana", assumes: "ring"),
    week(4, "ana", explains: "ring", away: "beto caro dani"),
    week(11, "beto", assumes: "ring", away: "dani"),
    week(16, "ana", assumes: "field"),
    week(18, "ana", assumes: "ring", recaps: "ring", away: "caro"),
    week(25, "ana", assumes: "ring"),
  ])

  found = effects(plan, plan.weeks[2], "ring")
  expect summary(found) == ["18: beto dani > dani", "25: caro > "]
  expect found.map(it => names_of(it.helped())) == ["beto", "caro"] and total_helped(found) == 2
}

test "the extras are what only later talks need, and what's recapped already" {
  plan = plan_of([
    week(4, "ana", explains: "group ring field module", away: "caro"),
    week(11, "ana", assumes: "field", recaps: "field set"),
    week(18, "ana", assumes: "group ring field sheaf"),
    week(25, "ana", assumes: "ring"),
  ])

  expect extras(plan, plan.weeks[1]) == ["ring", "group", "set"]
}

test "only three extras are offered, but every recap is listed" {
  plan = plan_of([
    week(4, "ana", explains: "a b c d e", away: "caro"),
    week(11, "ana", recaps: "e"),
    week(18, "ana", assumes: "a b c d e"),
    week(25, "ana", assumes: "d"),
  ])

  expect extras(plan, plan.weeks[1]) == ["d", "a", "b", "e"]
}

// The plan as it would be if the talk in one week did or didn't recap an idea.
fn what_if(take plan: Plan, at: Int, idea: Str, is_recapped: Bool) -> Plan {
  if edit plan.weeks[at].talk is some(talk) {
    talk.recaps.retain(it => it != idea)
    if is_recapped { talk.recaps.push(idea) }
  }

  plan
}

test "what's foretold is what later speakers are then shown" (sketches: List<Sketch>, idea: Idea) {
  plan = sketched(sketches)
  for at, current in plan.weeks {
    if current.talk is none or current.explains(idea.name) { continue }
    (without, added) = (what_if(plan, at, idea.name, false), what_if(plan, at, idea.name, true))
    for found in effects(plan, current, idea.name) {
      expect found.without_recap == hearing.unheard(without, found.later, idea.name)
      expect found.with_recap == hearing.unheard(added, found.later, idea.name)
    }
  }
}

// There are more ideas here than a talk is offered. Each list says which of the six it has.
type Ticks = [Bool; 6]
data Outlook { explains: Ticks, assumes: Ticks, recaps: Ticks, is_away: [Bool; 3] }

fn ticked(names: Str, ticks: [Bool]) -> Text {
  words = names.words().list()
  List.filled_by(ticks.size, i => if ticks[i] { Text(words[i]) } else { "" }).join(" ")
}

fn week_like(day: Int, outlook: Outlook) -> Week {
  ideas = "a b c d e f"
  explains =
    List.filled_by(6, i => outlook.explains[i] and not outlook.assumes[i] and not outlook.recaps[i])
  week(
    day,
    "ana",
    explains: ticked(ideas, explains),
    assumes: ticked(ideas, outlook.assumes),
    recaps: ticked(ideas, outlook.recaps),
    away: ticked("beto caro dani", outlook.is_away),
  )
}

test "the extras are those whose recap leaves later talks the fewest lost listeners" (
  second: Outlook,
  later: [Outlook; 3],
) {
  plan = plan_of([
    week(1, "ana", explains: "a b c d e", away: "beto caro dani"),
    week_like(2, second),
    week_like(3, Outlook { ..later[0], explains: [false; 6] }),
    week_like(4, later[1]),
    week_like(5, later[2]),
  ])

  current = plan.weeks[1]
  listed = extras(plan, current)
  recapped = (current.talk else never).recaps.filter(idea => not current.assumes(idea))
  expect listed.filter(idea => current.recaps(idea)).sorted() == recapped

  candidates = ["a", "b", "c", "d", "e"].filter(
    idea => not (current.explains(idea) or current.assumes(idea) or current.recaps(idea))
  )
  best = candidates.map(idea => gain(plan, idea)).filter(it => it > 0).sorted().reversed()
  offers = listed.filter(idea => not current.recaps(idea))
  expect offers.map(idea => gain(plan, idea)) == best[..min(best.size, 3)]
  expect offers.all(idea => candidates.has(idea) and offers.count(it => it == idea) == 1)
}

// How many fewer are lost in the later talks if the second talk recaps the idea.
fn gain(plan: Plan, idea: Str) -> Int {
  lost_later(what_if(plan, 1, idea, false), idea) - lost_later(what_if(plan, 1, idea, true), idea)
}

fn lost_later(plan: Plan, idea: Str) -> Int {
  plan.weeks[2..].filter(it => it.assumes(idea)).sum(it => hearing.unheard(plan, it, idea).size)
}
