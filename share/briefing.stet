// What a speaker is told about the ideas that their talk assumes.
import time { Date }
import ./hearing
import ./plan { Member, Plan, Week }

// An idea that a talk assumes. `unheard` is as the talk begins, so it stays the same when the
// speaker adds a recap, and the ranking doesn't shift under them.
pub data Need { key idea: Text, unheard: List<Member>, is_explained: Bool, is_recapped: Bool }

pub data Briefing { ranked: List<Need>, unexplained: List<Need> }

pub fn need(plan: Plan, week: Week, idea: Str) -> Need {
  claim result.idea == idea and result.unheard == hearing.unheard(plan, week, idea)
  claim result.is_recapped == (week.talk is some(talk) and talk.recaps.has(idea))
  claim result.is_explained == is_explained_before(plan, idea, week.date)

  lessons = hearing.lessons(plan, idea, week.date)
  Need {
    idea,
    unheard: hearing.listeners_who_missed(plan, week, lessons),
    is_explained: lessons.any(it => it.explains(idea)),
    is_recapped: week.recaps(idea),
  }
}

pub spec fn is_explained_before(plan: Plan, idea: Str, date: Date) -> Bool {
  any week in plan.weeks {
    week.date < date
      and not plan.is_off(week)
      and week.talk is some(talk)
      and talk.explains.has(idea)
  }
}

// The earlier weeks whose talks are off and would have explained the idea, if it's flagged.
pub fn off_explanations(plan: Plan, week: Week, idea: Str) -> List<Week> {
  claim every other: Week {
    result.has(other)
      == (not is_explained_before(plan, idea, week.date)
        and plan.weeks.has(other)
        and other.date < week.date
        and other.explains(idea)
        and plan.is_off(other))
  }

  earlier = plan.weeks.filter(other => other.date < week.date and other.explains(idea))
  if earlier.all(other => plan.is_off(other)) { earlier } else { [] }
}

// One for each idea that the week's talk assumes, in the speaker's order.
pub fn needs(plan: Plan, week: Week) -> List<Need> {
  claim result.map(it => it.idea) == (week.talk?.assumes else [])
  claim every found in result { found == need(plan, week, found.idea) }

  talk = week.talk else return []
  talk.assumes.map(idea => need(plan, week, idea))
}

pub fn brief(plan: Plan, week: Week) -> Briefing {
  // Each assumed idea is in just one of the two lists.
  claim is_permutation(result.ranked, needs(plan, week).filter(it => it.is_explained))
  claim result.unexplained == needs(plan, week).filter(it => not it.is_explained)

  claim every i in 1..result.ranked.size {
    result.ranked[i - 1].unheard.size >= result.ranked[i].unheard.size
  }

  // Ideas that tie stay in the speaker's order.
  claim keeps_ties(
    result.ranked,
    needs(plan, week).filter(it => it.is_explained),
    (a, b) => a.unheard.size > b.unheard.size,
  )

  // The speaker is warned of every idea that would lose a listener.
  claim if week.talk is some(talk) {
    every idea in talk.assumes {
      result.ranked.has(need(plan, week, idea)) or result.unexplained.has(need(plan, week, idea))
    }
  }

  assumed = needs(plan, week)
  Briefing {
    ranked: assumed.filter(it => it.is_explained).sorted_by(it => -it.unheard.size),
    unexplained: assumed.filter(it => not it.is_explained),
  }
}

// A gap is one listener who meets one idea that they haven't heard, with no recap to help them.
pub fn Need.gaps(self) -> Int {
  if @is_recapped { 0 } else { @unheard.size }
}

pub fn gap_count(plan: Plan, week: Week) -> Int { needs(plan, week).sum(it => it.gaps()) }
pub fn coming_gaps(plan: Plan) -> Int { plan.coming_weeks().sum(week => gap_count(plan, week)) }
