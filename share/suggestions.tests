import ./briefing
import ./minutes { Length }
import ./plan { Name, Preference, plan_of, week }

fn summary(plan: Plan) -> List<Text> {
  suggest(plan).map(it => {
    total = it.choice.total
    "{it.week.date.day}: {it.ideas().join(" ")} ({total.here} + {total.later})"
  })
}

test "only a coming talk that isn't off is suggested anything, and only what was really explained" {
  weeks = [
    week(2, "ana", explains: "ring", away: "caro"),
    week(4, "beto", explains: "field", assumes: "ring", away: "beto"),
    week(9, "ana", assumes: "ring", away: "ana"),
    week(11, "ana", assumes: "field ring sheaf"),
    week(18, "beto", explains: "sheaf"),
  ]

  plan = Plan { ..plan_of(weeks), today: weeks[2].date }
  expect summary(plan) == ["11: ring (1 + 0)", "18:  (0 + 0)"]
  expect summary(plan_of([])).is_empty()
}

test "a later talk that's off has gaps to close, and one that recaps the idea itself has none" {
  plan = plan_of([
    week(2, "ana", explains: "group ring field", away: "caro"),
    week(4, "ana"),
    week(9, "beto", assumes: "field", away: "beto"),
    week(11, "ana", assumes: "ring", recaps: "ring"),
    week(18, "ana", assumes: "ring"),
  ])

  expect summary(plan)[1] == "4: field (0 + 1)"
}

test "ideas come in the order of the talks that explain them, leaving out those that are off" {
  plan = plan_of([
    week(2, "beto", explains: "field", away: "beto"),
    week(4, "ana", explains: "ring group", away: "caro"),
    week(9, "ana", explains: "field ring", away: "caro"),
    week(11, "ana", assumes: "field group ring"),
  ])

  expect summary(plan).last() == "11: ring group (2 + 0)"
}

// What follows makes up terms, and compares them with a slow model of the rules in NOTES.md.

const ideas: [Text] = ["a", "b", "c", "d"]

type Use = unused | explained | assumed | recapped | assumed_and_recapped
type Short = Length where it <= 4
type Few = Minutes where it <= 9
type Names = List<Name> where it.size <= 2
type Pick = Int where 0 <= it < 4

data Sketch {
  speaker: Name,
  uses: [Use; 4],
  lengths: [Short; 4],
  ruled_out: Pick?,
  minutes: Few,
  away: Names,
  is_reversed: Bool,
}

fn sketched_week(day: Int, sketch: Sketch) -> Week {
  away = sketch.away.map(it => Text(it.name)).join(" ")
  var made = week(
    day,
    sketch.speaker.name,
    explains: used_as(sketch, [:explained]),
    assumes: used_as(sketch, [:assumed, :assumed_and_recapped]),
    recaps: used_as(sketch, [:recapped, :assumed_and_recapped]),
    away: away,
  )

  if edit made.talk is some(talk) {
    talk.minutes = sketch.minutes
    talk.preferences = List.filled_by(4, i => Preference {
      idea: ideas[i],
      length: sketch.lengths[i],
      is_ruled_out: sketch.ruled_out == i,
    })
  }

  made
}

fn used_as(sketch: Sketch, uses: [Use]) -> Text {
  found = List.filled_by(4, i => if uses.has(sketch.uses[i]) { copy ideas[i] } else { "" })
  (if sketch.is_reversed { found.reversed() } else { found }).join(" ")
}

// It's the third day. Most of the room missed the first, and one member may have left.
fn term(sketches: [Sketch], leaver: Name?) -> Plan {
  opening = week(1, "ana", explains: "c a b", away: "beto caro dani")
  plan = plan_of([opening] + List.filled_by(sketches.size, i => sketched_week(i + 2, sketches[i])))
  members = plan.members.filter(it => it.id != leaver?.name)
  Plan { ..plan, today: Date { ..plan.today, day: 3 }, members }
}

pub fn with_recaps(take plan: Plan, date: Date, added: [Text]) -> Plan {
  for edit week in plan.weeks {
    if week.date == date and edit week.talk is some(talk) { talk.recaps.extend(added) }
  }

  plan
}

// Tries each set by adding it to the plan, and counting the gaps again.
fn best_by_trial(plan: Plan, current: Week) -> Choice {
  talk = current.talk else never
  var qualified = List<Text>()
  for earlier in plan.weeks {
    if earlier.date >= current.date or plan.is_off(earlier) { continue }
    for idea in earlier.talk?.explains else [] {
      is_barred = (talk.explains + talk.recaps + qualified).has(idea)
        or talk.preferences.any(it => it.idea == idea and it.is_ruled_out)
      if not is_barred { qualified.push(idea) }
    }
  }

  var sets: List<List<Text>> = [[]]
  for idea in qualified { sets += sets.map(set => set + [idea]) }
  fitting =
    sets.filter(set => set.is_empty() or minutes_for(talk, talk.recaps + set) <= talk.minutes)
  winner = fitting.max_by(set => {
    total = total_by_trial(plan, current, set)
    (total.here, total.later, -total.minutes, qualified.map(idea => set.has(idea)))
  }) else never

  offers = winner.map(idea => {
    alone = total_by_trial(plan, current, [idea])
    Offer { idea, length: Length(alone.minutes), here: alone.here, later: alone.later }
  })

  Choice { offers, total: total_by_trial(plan, current, winner) }
}

fn minutes_for(talk: Talk, set: [Text]) -> Int {
  set.sum(idea => Int(talk.preferences.first_where(it => it.idea == idea)?.length else 5))
}

fn total_by_trial(plan: Plan, current: Week, set: [Text]) -> packing.Total {
  tried = with_recaps(plan, current.date, set)
  changed = tried.weeks.first_where(it => it.date == current.date) else never
  here = briefing.gap_count(plan, current) - briefing.gap_count(tried, changed)
  later = briefing.coming_gaps(plan) - briefing.coming_gaps(tried) - here
  packing.Total { minutes: minutes_for(current.talk else never, set), here, later }
}

pub fn suggest_by_trial(take plan: Plan) -> List<Suggestion> {
  var found = List<Suggestion>()
  for current in plan.coming_weeks() {
    if current.talk is none or plan.is_off(current) { continue }
    choice = best_by_trial(plan, current)
    plan = with_recaps(plan, current.date, choice.offers.map(it => it.idea))
    found.push(Suggestion { week: current, choice })
  }

  found
}

test "each suggestion is the best of all the sets that qualify and fit" (
  sketches: [Sketch; 6],
  leaver: Name?,
) {
  plan = term(sketches, leaver)
  expect suggest(plan) == suggest_by_trial(plan)
}

test "speakers who take what they're shown, in date order, leave the promised gaps" (
  sketches: [Sketch; 6],
  leaver: Name?,
) {
  var plan = term(sketches, leaver)
  first = suggest(plan)
  promised = briefing.coming_gaps(plan) - gaps_closed(first)
  for turn in 0..first.size {
    shown = suggest(plan)
    expect shown[turn..] == first[turn..] and shown[..turn].all(it => it.ideas().is_empty())
    plan = with_recaps(plan, shown[turn].week.date, shown[turn].ideas())
    talk = plan.week_of(shown[turn].week.talk?.id else never)?.talk else never
    expect shown[turn].ideas().is_empty() or minutes_for(talk, talk.recaps) <= talk.minutes
  }

  expect briefing.coming_gaps(plan) == promised and gaps_closed(suggest(plan)) == 0
}
