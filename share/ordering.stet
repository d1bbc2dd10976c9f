// The organizer's moves, and the plan that they'd lead to. An order has a talk's id for each coming
// week, or none if that week is open.
import ./plan { Plan, Slot }

pub type Order = List<Text?>

pub fn coming_slots(plan: Plan) -> List<Slot> { plan.coming_weeks().map(week => week.slot()) }
pub fn current(plan: Plan) -> Order { coming_slots(plan).map(slot => slot.talk_id) }

// Moves a talk or an open week, and shifts those in between.
pub fn moved(take order: Order, from: Int, to: Int) -> Order {
  claim is_permutation(result, old order)

  order.insert(to, order.remove(from))
  order
}

// Gives a waiting talk a week. The talks after it shift as far as the next open week, or else those
// before it shift back. If no week is open, the last talk loses its own.
pub fn added(take order: Order, id: Str, to: Int) -> Order {
  require 0 <= to <= order.size
  claim result.size == (old order).size

  if order.is_empty() { return order }
  spare =
    order[to..].find(none).map(after => to + after) else order.find_last_where(it => it is none)
  _ = order.remove(spare else (order.size - 1))
  order.insert(if spare is some(at) and at < to { to - 1 } else { min(to, order.size) }, Text(id))
  order
}

// Leaves the week open, so that nobody else's date changes.
pub fn taken_off(take order: Order, at: Int) -> Order {
  order[at] = none
  order
}

// The plan as it would be with this order. Absences stay with their dates.
pub fn preview(plan: Plan, order: Order) -> Plan {
  (talks, past) = (plan.talks(), plan.past_weeks())
  var coming = plan.coming_weeks()
  for i, id in order { coming[i].talk = talks.first_where(talk => talk.id == id) }
  weeks = past + coming
  waiting = talks.filter(talk => not weeks.any(it => it.talk?.id == talk.id))
  Plan { ..plan, weeks, unscheduled: waiting.sorted_by(talk => talk.id[..]) }
}
