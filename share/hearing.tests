import ./briefing
import ./catch_up
import ./plan { Idea, Name, Sketch, names_of, sketched }
import ./recaps

// A made-up term on its fourth day, which one member may have left.
fn term(sketches: [Sketch], leaver: Name?) -> Plan {
  plan = sketched(sketches)
  members = plan.members.filter(it => it.id != leaver?.name)
  Plan { ..plan, today: Date { ..plan.today, day: 4 }, members }
}

// The same term, but the talks that can't be given list nothing that they explain or recap.
fn silenced(take plan: Plan) -> Plan {
  for edit week in plan.weeks {
    if edit week.talk is some(talk) {
      has_left = week.date >= plan.today and not plan.members.has(talk.speaker)
      if has_left or week.away.has(talk.speaker.id) {
        talk.explains.clear()
        talk.recaps.clear()
      }
    }
  }

  plan
}

// All that the speakers and the listeners are told about what's been heard.
fn told(plan: Plan) -> List<Text> {
  var lines = List<Text>()
  for week in plan.weeks {
    for need in briefing.needs(plan, week) {
      lines.push("{week.date} {need.idea} {need.is_explained}: {names_of(need.unheard)}")
    }

    for idea in Idea.all {
      for effect in recaps.effects(plan, week, idea.name) {
        lines.push("{names_of(effect.without_recap)} > {names_of(effect.with_recap)}")
      }
    }

    if not plan.is_off(week) { lines.push(recaps.extras(plan, week).join(" ")) }
  }

  for listener in plan.members {
    for it in catch_up.readings(plan, listener.id) {
      lines.push("{listener.id} {it.idea} {it.missed.date} {it.needed.date}")
    }
  }

  lines
}

test "nothing that anyone is told depends on what an off talk explains or recaps" (
  sketches: List<Sketch>,
  leaver: Name?,
) {
  plan = term(sketches, leaver)
  expect told(plan) == told(silenced(plan))
}
