// Who will have heard what. Every figure in the app rests on this file.
import time { Date }
import ./plan { Member, Plan, Week }

// The seminar's rule: a listener knows an idea only after attending an earlier talk that explains
// or recaps it, and nobody learns anything from a talk that's off.
pub spec fn has_heard(plan: Plan, listener: Member, idea: Str, date: Date) -> Bool {
  any week in plan.weeks { week.date < date and hears_in(plan, week, listener, idea) }
}

pub spec fn hears_in(plan: Plan, week: Week, listener: Member, idea: Str) -> Bool {
  not week.away.has(listener.id)
    and not plan.is_off(week)
    and week.talk is some(talk)
    and (talk.explains.has(idea) or talk.recaps.has(idea))
}

// Those who are there that week, apart from its speaker.
pub fn listeners(plan: Plan, week: Week) -> List<Member> {
  claim every member: Member {
    result.has(member)
      == (plan.members.has(member)
        and not week.away.has(member.id)
        and week.talk?.speaker.id != member.id)
  }

  // The screens show how many there are, so none is listed twice.
  claim every member: Member { result.count_of(member) <= plan.members.count_of(member) }

  plan.members.filter(member => not week.away.has(member.id) and week.talk?.speaker.id != member.id)
}

// The weeks before `date` whose talks explain or recap the idea, and aren't off.
pub fn lessons(plan: Plan, idea: Str, date: Date) -> List<Week> {
  plan.given_before(date, week => week.explains(idea) or week.recaps(idea))
}

// Those of the week's listeners who won't have heard the idea when its talk begins.
pub fn unheard(plan: Plan, week: Week, idea: Str) -> List<Member> {
  claim result == listeners(plan, week).filter(it => not has_heard(plan, it, idea, week.date))

  // A speaker is never told that someone knows an idea if, in every week so far, either they or
  // that week's speaker stayed away.
  claim every listener in listeners(plan, week) {
    if every other in plan.weeks {
      other.date >= week.date
        or other.away.has(listener.id)
        or (other.talk is some(talk) and other.away.has(talk.speaker.id))
        or other.was_missed_by_speaker
    } {
      result.has(listener)
    }
  }

  chances = lessons(plan, idea, week.date)
  prove every it: Member {
    missed_all(it, chances) == not has_heard(plan, it, idea, week.date)
  }

  listeners_who_missed(plan, week, chances)
}

pub fn listeners_who_missed(plan: Plan, week: Week, chances: [Week]) -> List<Member> {
  listeners(plan, week).filter(it => missed_all(it, chances))
}

pub fn missed_all(member: Member, weeks: [Week]) -> Bool {
  weeks.all(week => week.away.has(member.id))
}
