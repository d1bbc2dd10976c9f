// The organizer's moves, and the plan that they'd lead to. An order has a talk's id for each coming
// week, or none if that week is open.
import ./plan { Plan, Slot, Week }

pub type Order = List<Text?>

pub fn coming_slots(plan: Plan) -> List<Slot> { plan.coming_weeks().map(week => week.slot()) }
pub fn current(plan: Plan) -> Order { coming_slots(plan).map(slot => slot.talk_id) }

// Moves a talk or an open week, and shifts those in between.
pub fn moved(take order: Order, from: Int, to: Int) -> Order {
  claim is_permutation(result, old order)
  claim result[to] == (old order)[from]
  claim result[..to] + result[to + 1..] == (old order)[..from] + (old order)[from + 1..]

  order.insert(to, order.remove(from))
  order
}

// Gives a waiting talk a week. The talks after it shift as far as the next open week, or else those
// before it shift back. If no week is open, the last talk loses its own.
pub fn added(take order: Order, id: Str, to: Int) -> Order {
  require 0 <= to <= order.size
  claim result.size == (old order).size

  // The talk is added once, where it's dropped, and the others keep their order. None is lost while
  // a week is open.
  claim if not (old order).is_empty() {
    at = landing(old order, to)
    staying = if (old order).has(none) { old order } else { (old order)[..result.size - 1] }
    result[at] == some(Text(id)) and talks_in(result[..at] + result[at + 1..]) == talks_in(staying)
  }

  // Giving it an open week moves nobody else.
  claim if to < result.size and (old order)[to] is none {
    result == (old order)[..to] + [some(Text(id))] + (old order)[to + 1..]
  }

  if order.is_empty() { return order }
  spare =
    order[to..].find(none).map(after => to + after) else order.find_last_where(it => it is none)
  _ = order.remove(spare else (order.size - 1))
  spec rest = order
  place = if spare is some(at) and at < to { to - 1 } else { min(to, order.size) }
  order.insert(place, Text(id))
  prove order[..place] + order[place + 1..] == rest
  order
}

spec fn landing(order: [Text?], to: Int) -> Int {
  shifts_back = order[..to].has(none) and not order[to..].has(none)
  if shifts_back or to == order.size { to - 1 } else { to }
}

spec fn talks_in(order: [Text?]) -> [Text?] { order.filter(id => id is not none) }

// Leaves the week open, so that nobody else's date changes.
pub fn taken_off(take order: Order, at: Int) -> Order {
  claim result == (old order)[..at] + [none] + (old order)[at + 1..]

  order[at] = none
  order
}

// The plan as it would be with this order. Absences stay with their dates.
pub fn preview(plan: Plan, order: Order) -> Plan {
  require order.size == plan.coming_weeks().size

  claim result == Plan { ..plan, weeks: result.weeks, unscheduled: result.unscheduled }

  // The past stays as it was, and each coming week keeps its date and gets the order's talk.
  spec start = plan.past_weeks().size
  claim result.weeks.size == start + order.size and result.weeks[..start] == plan.past_weeks()
  claim every i, week in plan.coming_weeks() {
    result.weeks[start + i]
      == Week { ..week, talk: plan.talks().first_where(it => it.id == order[i]) }
  }

  // Just the talks that are left with no week wait for one, so none is lost.
  claim is_permutation(
    result.unscheduled,
    plan.talks().filter(talk => result.week_of(talk.id) is none),
  )

  (talks, past) = (plan.talks(), plan.past_weeks())
  var coming = plan.coming_weeks()
  for i, id in order { coming[i].talk = talks.first_where(talk => talk.id == id) }
  weeks = past + coming
  waiting = talks.filter(talk => not weeks.any(it => it.talk?.id == talk.id))
  Plan { ..plan, weeks, unscheduled: waiting.sorted_by(talk => talk.id[..]) }
}
