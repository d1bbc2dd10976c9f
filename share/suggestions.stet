// The recaps to suggest to each coming talk. Nothing here changes the plan, so a suggestion that
// isn't taken teaches nobody.
import time { Date }
import ./hearing
import ./minutes { Minutes }
import ./packing { Choice, Offer }
import ./plan { Plan, Talk, Week, without_repeats }

pub data Suggestion { week: Week, choice: Choice }

pub fn Suggestion.ideas(self) -> List<Text> { @choice.offers.map(it => it.idea) }

// How many fewer gaps the term has if they're all taken.
pub fn gaps_closed(suggested: [Suggestion]) -> Int {
  suggested.sum(it => it.choice.total.here + it.choice.total.later)
}

// One listener who meets an idea unprepared, in the talk on that date.
data Gap { date: Date, listener_id: Text }

// A recap reaches all who are there for it, in time for its own talk and the later ones.
fn Gap.is_closed_in(self, week: Week) -> Bool {
  week.date <= @date and not week.away.has(@listener_id)
}

fn gaps_of(plan: Plan, idea: Str) -> List<Gap> {
  plan.weeks
    .filter(week => week.date >= plan.today and week.assumes(idea) and not week.recaps(idea))
    .flat_map(week => hearing.unheard(plan, week, idea)
      .map(it => Gap { date: week.date, listener_id: it.id }))
}

// One for each coming talk that isn't off, in date order. Each counts on those before it.
pub fn suggest(plan: Plan) -> List<Suggestion> {
  // Each idea's gaps are found once, and struck out as they're closed. Asking anew for each talk
  // would be too slow for a full year.
  assumed = without_repeats(plan.coming_weeks().flat_map(week => week.talk?.assumes else []))
  var open = Map.of(assumed, idea => (idea, gaps_of(plan, idea)))
  var suggested = List<Suggestion>()
  for week in plan.coming_weeks() {
    talk = week.talk else continue
    if plan.is_off(week) { continue }
    offers =
      qualifying(plan, week, talk).map(idea => offer(week, talk, idea, open.get(idea) else []))

    // A talk that's over its time has no room.
    choice = packing.best(offers, Minutes(max(talk.minutes_left(), 0)))
    for it in choice.offers {
      if edit open.get(it.idea) is some(gaps) { gaps.retain(gap => not gap.is_closed_in(week)) }
    }

    suggested.push(Suggestion { week, choice })
  }

  suggested
}

fn qualifying(plan: Plan, week: Week, talk: Talk) -> List<Text> {
  plan.explained_before(week.date)
    .filter(idea => not (talk.explains.has(idea) or talk.recaps.has(idea) or talk.rules_out(idea)))
}

fn offer(week: Week, talk: Talk, idea: Str, gaps: [Gap]) -> Offer {
  Offer {
    idea,
    length: talk.length_of(idea),
    here: gaps.count(gap => gap.date == week.date and gap.is_closed_in(week)),
    later: gaps.count(gap => gap.date > week.date and gap.is_closed_in(week)),
  }
}
