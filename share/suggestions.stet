// The recaps to suggest to each coming talk. Nothing here changes the plan, so a suggestion that
// isn't taken teaches nobody.
import time { Date }
import ./briefing
import ./hearing
import ./minutes { Minutes }
import ./packing { Choice, Offer }
import ./plan { Member, Plan, Talk, Week }

pub data Suggestion { week: Week, choice: Choice }

pub fn Suggestion.ideas(self) -> List<Text> { @choice.offers.map(it => it.idea) }

// How many fewer gaps the term has if they're all taken.
pub fn gaps_closed(suggested: [Suggestion]) -> Int {
  suggested.sum(it => it.choice.total.here + it.choice.total.later)
}

// One listener who meets an idea unprepared, in the talk on that date.
data Gap { date: Date, listener_id: Text }

// A recap reaches all who are there for it, in time for its own talk and the later ones.
fn Gap.is_closed_in(self, week: Week) -> Bool {
  week.date <= @date and not week.away.has(@listener_id)
}

// Each idea's gaps. One that no talk assumes has none, and isn't here.
type OpenGaps = Map<Text, List<Gap>>

fn gaps_for(open: OpenGaps, idea: Str) -> [Gap] { open.get(idea) else [] }

// One for each coming talk that isn't off, in date order. Each counts on those before it.
pub fn suggest(plan: Plan) -> List<Suggestion> {
  claim result.map(it => it.week)
    == plan.coming_weeks().filter(it => it.talk is not none and not plan.is_off(it))
  claim every i in 0..result.size { is_best(plan, result[..i], result[i].week, result[i].choice) }

  // A speaker who takes one is never over their time, and never recaps what they mustn't.
  claim every it in result { is_harmless(plan, it.week, it.choice) }

  // Each idea's gaps are found once, and struck out as they're closed. Asking anew for each talk
  // would be too slow for a full year.
  var open = all_gaps(plan)
  var suggested = List<Suggestion>()
  coming = plan.coming_weeks()
  for at, week in coming {
    invariant are_left(open, plan, suggested)
    invariant suggested.map(it => it.week)
      == coming[..at].filter(it => it.talk is not none and not plan.is_off(it))
    invariant every i in 0..suggested.size {
      is_best(plan, suggested[..i], suggested[i].week, suggested[i].choice)
    }

    invariant every it in suggested { is_harmless(plan, it.week, it.choice) }

    talk = week.talk else continue
    if plan.is_off(week) { continue }
    choice = choose(plan, week, talk, open)
    prove every idea: Text { gaps_for(open, idea) == gaps_left(plan, suggested, idea) }
    prove is_best(plan, suggested, week, choice)
    strike_out(edit open, week, choice.offers)
    suggested.push(Suggestion { week, choice })
  }

  suggested
}

fn choose(plan: Plan, week: Week, talk: Talk, open: OpenGaps) -> Choice {
  proved require week.talk == talk

  claim is_harmless(plan, week, result)
  claim result.is_best_of(
    qualifying(plan, week, talk).map(idea => offer(week, talk, idea, gaps_for(open, idea))),
    max(talk.minutes_left(), 0),
  )

  offers = qualifying(plan, week, talk).map(idea => offer(week, talk, idea, gaps_for(open, idea)))

  // A talk that's over its time has no room.
  packing.best(offers, Minutes(max(talk.minutes_left(), 0)))
}

fn qualifying(plan: Plan, week: Week, talk: Talk) -> List<Text> {
  claim every idea: Text { result.has(idea) == qualifies(plan, week, talk, idea) }
  claim every idea: Text { result.count_of(idea) <= 1 }

  plan.explained_before(week.date)
    .filter(idea => not (talk.explains.has(idea) or talk.recaps.has(idea) or talk.rules_out(idea)))
}

fn offer(week: Week, talk: Talk, idea: Str, gaps: [Gap]) -> Offer {
  claim result.idea == idea and result.length == talk.length_of(idea)

  // It promises just the gaps that the recap would strike out.
  claim result.here
    == gaps.count(gap => gap.date == week.date and not week.away.has(gap.listener_id))
  claim result.here + result.later == gaps.size - gaps.count(gap => not gap.is_closed_in(week))

  Offer {
    idea,
    length: talk.length_of(idea),
    here: gaps.count(gap => gap.date == week.date and gap.is_closed_in(week)),
    later: gaps.count(gap => gap.date > week.date and gap.is_closed_in(week)),
  }
}

fn strike_out(edit open: OpenGaps, week: Week, recaps: [Offer]) {
  claim every idea: Text {
    gaps_for(open, idea)
      == if recaps.any(it => it.idea == idea) {
        gaps_for(old open, idea).filter(gap => not gap.is_closed_in(week))
      } else {
        gaps_for(old open, idea)
      }
  }

  for at, recap in recaps {
    invariant every idea: Text {
      gaps_for(open, idea)
        == if recaps[..at].any(it => it.idea == idea) {
          gaps_for(old open, idea).filter(gap => not gap.is_closed_in(week))
        } else {
          gaps_for(old open, idea)
        }
    }

    if edit open.get(recap.idea) is some(gaps) { gaps.retain(gap => not gap.is_closed_in(week)) }
  }
}

fn all_gaps(plan: Plan) -> OpenGaps {
  claim every idea: Text { gaps_for(result, idea) == gaps_of(plan, idea) }

  assumed = plan.assumed_ideas()
  prove every idea: Text { assumed.has(idea) or gaps_of(plan, idea).is_empty() }
  Map.of(assumed, idea => (idea, gaps_of(plan, idea)))
}

fn gaps_of(plan: Plan, idea: Str) -> List<Gap> {
  claim every gap: Gap { result.has(gap) == is_gap(plan, idea, gap) }

  var found = List<Gap>()
  for at, week in plan.weeks {
    invariant every gap: Gap {
      found.has(gap) == any it in plan.weeks[..at] { is_gap_in(plan, it, idea, gap) }
    }

    found += gaps_in(plan, week, idea)
  }

  found
}

fn gaps_in(plan: Plan, week: Week, idea: Str) -> List<Gap> {
  claim every gap: Gap { result.has(gap) == is_gap_in(plan, week, idea, gap) }

  if week.date < plan.today or not week.assumes(idea) or week.recaps(idea) { return [] }
  hearing.unheard(plan, week, idea).map(it => Gap { date: week.date, listener_id: it.id })
}

// The rest is only for the proofs.

spec fn is_harmless(plan: Plan, week: Week, choice: Choice) -> Bool {
  week.talk is some(talk)
    and (every it in choice.offers {
      qualifies(plan, week, talk, it.idea) and it.length == talk.length_of(it.idea)
    })
    and (choice.offers.is_empty()
      or talk.minutes_used() + packing.minutes_of(choice.offers) <= talk.minutes)
}

spec fn qualifies(plan: Plan, week: Week, talk: Talk, idea: Str) -> Bool {
  briefing.is_explained_before(plan, idea, week.date)
    and not talk.explains.has(idea)
    and not talk.recaps.has(idea)
    and not any it in talk.preferences { it.idea == idea and it.is_ruled_out }
}

spec fn is_best(plan: Plan, earlier: [Suggestion], week: Week, choice: Choice) -> Bool {
  week.talk is some(talk)
    and choice.is_best_of(
      qualifying(plan, week, talk)
        .map(idea => offer(week, talk, idea, gaps_left(plan, earlier, idea))),
      max(talk.minutes_left(), 0),
    )
}

// An idea's gaps, as they would be if those suggestions were taken.
spec fn gaps_left(plan: Plan, taken: [Suggestion], idea: Str) -> [Gap] {
  claim result.size <= gaps_of(plan, idea).size

  last = taken.last() else return gaps_of(plan, idea)
  before = gaps_left(plan, taken[..taken.size - 1], idea)
  if last.choice.offers.any(it => it.idea == idea) {
    before.filter(gap => not gap.is_closed_in(last.week))
  } else {
    before
  }
}

spec fn are_left(open: OpenGaps, plan: Plan, taken: [Suggestion]) -> Bool {
  every idea: Text { gaps_for(open, idea) == gaps_left(plan, taken, idea) }
}

spec fn is_gap(plan: Plan, idea: Str, gap: Gap) -> Bool {
  any week in plan.weeks { is_gap_in(plan, week, idea, gap) }
}

spec fn is_gap_in(plan: Plan, week: Week, idea: Str, gap: Gap) -> Bool {
  gap.date == week.date
    and week.date >= plan.today
    and week.talk is some(talk)
    and talk.assumes.has(idea)
    and not talk.recaps.has(idea)
    and any listener in hearing.listeners(plan, week) {
      listener.id == gap.listener_id and not hearing.has_heard(plan, listener, idea, week.date)
    }
}

// Striking out is right: if a talk that isn't off gains recaps, the term loses just those of their
// gaps that `is_closed_in` picks, and every other gap stays.
pub proof fn recaps_close_what_is_struck_out(
  before: Plan,
  after: Plan,
  at: Int,
  idea: Str,
  date: Date,
  listener_id: Text,
) {
  require before.is_in_order() and gains_recaps(before, after, at)
  require not before.is_off(before.weeks[at])

  spec gap = Gap { date, listener_id }
  claim is_gap(after, idea, gap)
    == (is_gap(before, idea, gap)
      and not (after.weeks[at].recaps(idea) and gap.is_closed_in(before.weeks[at])))

  spec (was, now) = (before.weeks[at], after.weeks[at])
  prove every i in 0..before.weeks.size {
    after.is_off(after.weeks[i]) == before.is_off(before.weeks[i])
  }

  prove every listener: Member {
    hearing.has_heard(after, listener, idea, date)
      == (hearing.has_heard(before, listener, idea, date)
        or (now.recaps(idea) and was.date < date and not was.away.has(listener.id)))
  }

  prove every i in 0..before.weeks.size {
    is_gap_in(after, after.weeks[i], idea, gap)
      == (is_gap_in(before, before.weeks[i], idea, gap)
        and not (now.recaps(idea) and gap.is_closed_in(was)))
  }
}

spec fn gains_recaps(before: Plan, after: Plan, at: Int) -> Bool {
  after == Plan { ..before, weeks: after.weeks }
    and 0 <= at < before.weeks.size == after.weeks.size
    and (every i in 0..before.weeks.size { i == at or after.weeks[i] == before.weeks[i] })
    and after.weeks[at] == Week { ..before.weeks[at], talk: after.weeks[at].talk }
    and before.weeks[at].talk is some(was)
    and after.weeks[at].talk is some(now)
    and now == Talk { ..was, recaps: now.recaps }
    and every idea in was.recaps { now.recaps.has(idea) }
}
