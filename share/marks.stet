// What the Ideas grid shows for one idea in one week.
import ./briefing
import ./plan { Plan, Week }

// `off` is for an idea that would be explained or recapped, if the talk were given.
pub type Mark = flagged | missed_by(count: Int) | explained | recapped | off

pub fn marks(plan: Plan, week: Week, idea: Str) -> List<Mark> {
  // The grid flags just what the talk's own page does.
  claim result.has(:flagged)
    == any need in briefing.brief(plan, week).unexplained { need.idea == idea }

  // A flag hides nothing that the talk does with the idea, and an off talk never seems to teach it.
  claim result.has(:off) == (plan.is_off(week) and (week.explains(idea) or week.recaps(idea)))
  claim result.has(:explained) == (not plan.is_off(week) and week.explains(idea))
  claim result.has(:recapped)
    == (not plan.is_off(week) and week.recaps(idea) and not week.explains(idea))

  taught = teaching(plan, week, idea)
  if not week.assumes(idea) { return taught }
  need = briefing.need(plan, week, idea)
  if not need.is_explained { return [Mark.flagged] + taught }
  if taught.is_empty() { [:missed_by(need.unheard.size)] } else { taught }
}

fn teaching(plan: Plan, week: Week, idea: Str) -> List<Mark> {
  if not week.explains(idea) and not week.recaps(idea) { return [] }
  if plan.is_off(week) { return [:off] }
  if week.explains(idea) { [:explained] } else { [:recapped] }
}
