// The plan from a member's side: what they'd do well to read before the coming talks.
import ./briefing
import ./hearing
import ./plan { Plan, Week }

// An idea that the member misses in one week, and needs in another.
pub data Reading { key idea: Text, missed: Week, needed: Week }

// The member will come to that week's talk without an idea that they need in it, and that an
// earlier talk explained.
spec fn will_lack(plan: Plan, member_id: Str, week: Week, idea: Str) -> Bool {
  week.date >= plan.today
    and briefing.is_explained_before(plan, idea, week.date)
    and (lacks_as_listener(plan, member_id, week, idea)
      or lacks_as_speaker(plan, member_id, week, idea))
}

spec fn lacks_as_listener(plan: Plan, member_id: Str, week: Week, idea: Str) -> Bool {
  week.talk is some(talk)
    and talk.assumes.has(idea)
    and (plan.is_off(week) or not talk.recaps.has(idea))
    and any member in hearing.listeners(plan, week) {
      member.id == member_id and not hearing.has_heard(plan, member, idea, week.date)
    }
}

// A speaker's own recap is no help to them, since they have to teach it.
spec fn lacks_as_speaker(plan: Plan, member_id: Str, week: Week, idea: Str) -> Bool {
  week.talk is some(talk)
    and talk.speaker.id == member_id
    and not plan.is_off(week)
    and (talk.assumes.has(idea) or talk.recaps.has(idea))
    and not hearing.has_heard(plan, talk.speaker, idea, week.date)
}

// The reading is needed, and points to an earlier talk that explains it and that they miss.
spec fn is_useful(plan: Plan, member_id: Str, reading: Reading) -> Bool {
  Reading { idea, missed, needed } = reading
  plan.weeks.has(needed)
    and will_lack(plan, member_id, needed, idea)
    and plan.weeks.has(missed)
    and missed.date < needed.date
    and missed.explains(idea)
    and not plan.is_off(missed)
    and missed.away.has(member_id)
}

// Each idea is listed once, for the first talk in which they need it. One that nobody has explained
// has no talk to read up on, so it's left out.
pub fn readings(plan: Plan, member_id: Str) -> List<Reading> {
  claim every reading in result { is_useful(plan, member_id, reading) }
  claim each_idea_once(result)

  // Nothing that they'll lack is left out, or listed for too late a week.
  claim every week in plan.weeks { covers(plan, member_id, result, week) }

  var found = List<Reading>()
  for at, week in plan.weeks {
    invariant each_idea_once(found)
    invariant every it in found {
      is_useful(plan, member_id, it) and plan.weeks[..at].has(it.needed)
    }

    invariant every i in 0..at { covers(plan, member_id, found, plan.weeks[i]) }

    talk = week.talk else continue
    spec before = found
    ideas = talk.assumes + talk.recaps
    for done, idea in ideas {
      invariant each_idea_once(found)
      invariant every it in found {
        before.has(it) or (it.needed == week and is_useful(plan, member_id, it))
      }

      invariant every it in before { found.has(it) }
      invariant every i in 0..done {
        if will_lack(plan, member_id, week, ideas[i]) {
          any it in found { it.idea == ideas[i] }
        }
      }

      reading = reading_for(plan, member_id, week, idea) else continue
      if not found.any(it => it.idea == idea) { found.push(reading) }
    }
  }

  found
}

spec fn each_idea_once(list: [Reading]) -> Bool {
  every j in 0..list.size {
    every i in 0..j { list[i].idea != list[j].idea }
  }
}

spec fn covers(plan: Plan, member_id: Str, list: [Reading], week: Week) -> Bool {
  every idea: Text {
    if will_lack(plan, member_id, week, idea) {
      any it in list {
        it.idea == idea and if plan.is_in_order() { it.needed.date <= week.date }
      }
    }
  }
}

fn reading_for(plan: Plan, member_id: Str, needed: Week, idea: Str) -> Reading? {
  proved require plan.weeks.has(needed) and (needed.assumes(idea) or needed.recaps(idea))

  claim (result is not none) == will_lack(plan, member_id, needed, idea)
  claim if result is some(it) {
    it.idea == idea and it.needed == needed and is_useful(plan, member_id, it)
  }

  if needed.date < plan.today { return none }
  is_lacking = if needed.talk is some(talk) and talk.speaker.id == member_id {
    not plan.is_off(needed)
      and hearing.missed_all(talk.speaker, hearing.lessons(plan, idea, needed.date))
  } else {
    needed.assumes(idea)
      and (plan.is_off(needed) or not needed.recaps(idea))
      and hearing.unheard(plan, needed, idea).any(member => member.id == member_id)
  }

  if not is_lacking { return none }
  missed = try hearing.lessons(plan, idea, needed.date).first_where(it => it.explains(idea))
  Reading { idea, missed, needed }
}
