// What a recap would do for the speakers who come later.
import ./hearing
import ./plan { Member, Plan, Week }

// What a recap means for a later week whose talk assumes the idea. Both lists have that week's
// listeners who won't have heard it.
pub data Effect { later: Week, without_recap: List<Member>, with_recap: List<Member> }

pub fn Effect.helped(self) -> List<Member> {
  claim every member: Member {
    result.has(member) == (@without_recap.has(member) and not @with_recap.has(member))
  }

  @without_recap.filter(it => not @with_recap.has(it))
}

// One for each later talk that assumes the idea. They're the same whether or not the week's talk
// recaps it yet, so they also say what taking a recap out would cost.
pub fn effects(plan: Plan, week: Week, idea: Str) -> List<Effect> {
  claim result.map(it => it.later) == plan.weeks.filter(
    it => week.date < it.date and it.talk is some(talk) and talk.assumes.has(idea)
  )

  claim every found in result { found == effect(plan, week, idea, found.later) }

  plan.weeks
    .filter(later => week.date < later.date and later.assumes(idea))
    .map(later => effect(plan, week, idea, later))
}

fn effect(plan: Plan, week: Week, idea: Str, later: Week) -> Effect {
  claim result.later == later

  // Without the recap, a listener is lost unless another week taught them the idea.
  claim every member: Member {
    result.without_recap.has(member)
      == (hearing.listeners(plan, later).has(member)
        and not has_heard_elsewhere(plan, week, member, idea, later))
  }

  // The recap reaches just those who are there for it, or nobody if its talk is off. It leaves
  // nobody worse off.
  claim every member: Member {
    result.with_recap.has(member)
      == (result.without_recap.has(member) and (week.away.has(member.id) or plan.is_off(week)))
  }

  // The screens show how many there are, so none is listed twice.
  claim every member: Member {
    result.with_recap.count_of(member)
      <= result.without_recap.count_of(member)
      <= plan.members.count_of(member)
  }

  chances = hearing.lessons(plan, idea, later.date).filter(it => it.date != week.date)
  without_recap = hearing.listeners_who_missed(plan, later, chances)
  is_off = plan.is_off(week)
  with_recap = without_recap.filter(it => is_off or week.away.has(it.id))
  Effect { later, without_recap, with_recap }
}

spec fn has_heard_elsewhere(
  plan: Plan,
  week: Week,
  member: Member,
  idea: Str,
  later: Week,
) -> Bool {
  any other in plan.weeks {
    other.date != week.date
      and other.date < later.date
      and hearing.hears_in(plan, other, member, idea)
  }
}

// How many listeners a recap would help, counted once for each later talk that needs it.
pub fn total_helped(found: [Effect]) -> Int { found.sum(it => it.helped().size) }

// Late in a term, dozens of ideas would help somebody, and a talk has time for only a few.
const max_offers = 3

// The ideas to offer a speaker besides those that they assume: any that they recap already, and
// the few explained earlier that later talks would gain most from. The most helpful come first.
pub fn extras(plan: Plan, week: Week) -> List<Text> {
  talk = week.talk else return []
  var worth = Map<Text, Int>()
  for idea in plan.explained_before(week.date) + talk.recaps {
    if week.assumes(idea) or week.explains(idea) { continue }
    helped = total_helped(effects(plan, week, idea))
    if helped > 0 or week.recaps(idea) { worth[idea] = helped }
  }

  ranked = worth.map((idea, helped) => (idea, helped)).sorted_by(it => -it.1).map(it => it.0)
  offers = ranked.filter(idea => not week.recaps(idea))
  ranked.filter(idea => week.recaps(idea) or offers[..min(offers.size, max_offers)].has(idea))
}
