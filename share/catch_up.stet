// The plan from a listener's side: what they'd do well to read before the coming talks.
import ./briefing
import ./plan { Plan, Week }

// An idea that the listener misses in one week, and that another week's talk assumes.
pub data Reading { key idea: Text, missed: Week, needed: Week }

// Each idea is listed once, for the first talk that needs it and doesn't recap it. One that nobody
// has explained is the speaker's to deal with, so it's left out.
pub fn readings(plan: Plan, member_id: Str) -> List<Reading> {
  var found = List<Reading>()
  for needed in plan.coming_weeks() {
    for need in briefing.needs(plan, needed) {
      if need.is_recapped or not need.unheard.any(member => member.id == member_id) { continue }
      if found.any(reading => reading.idea == need.idea) { continue }
      missed =
        plan.weeks.first_where(it => it.date < needed.date and it.explains(need.idea)) else continue
      found.push(Reading { idea: need.idea, missed, needed })
    }
  }

  found
}
