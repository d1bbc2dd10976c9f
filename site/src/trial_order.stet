// Which order the Order screen shows. There are three, and each begins from the one before:
//
// 1. `saved` is the one that everyone sees.
// 2. `sent` is the one that's on its way to be saved. With no save under way, it's `saved`.
// 3. `shown` has the organizer's changes since then. With no changes, it's `sent`.
//
// Each is held as the plan that it would lead to.
import calls { Seen }
import ../../share/ordering { Order, coming_slots }
import ../../share/plan { Plan, Slot }
import ../../src/schedule

// An order that isn't saved yet, and the coming weeks as they were when it began.
data Trial { seen: List<Slot>, order: Order }

// A trial is ignored once the weeks are no longer those that it began from.
fn with_trial(plan: Plan, trial: Trial?) -> Plan {
  if trial is some(it) and it.seen == coming_slots(plan) {
    ordering.preview(plan, it.order)
  } else {
    plan
  }
}

// `on.save` hears that a save has worked, and whether more has been changed since it was sent.
pub helper orders(saved: Plan, on.save: Bool) {
  var unsent: Trial? = none

  live on_its_way = Server.schedule.arrange.pending.last().map(call => Trial {
    seen: call.args.seen.value,
    order: call.args.slots.map(slot => slot.talk_id),
  })

  live sent = with_trial(saved, @on_its_way)
  pub live shown = with_trial(@sent, @unsent)

  // These two agree, except during a save.
  pub live differs_from_sent = coming_slots(@shown) != coming_slots(@sent)
  pub live differs_from_saved = coming_slots(@shown) != coming_slots(saved)

  // The organizer's changes were lost, because the weeks changed under them.
  pub live is_overtaken = @unsent is some(trial)
    and trial.seen != coming_slots(@sent)
    and trial.order != ordering.current(@sent)

  pub fn try_out(order: Order) { @unsent = Trial { seen: coming_slots(@sent), order } }
  pub fn discard() { @unsent = none }

  pub fn save() {
    (trial, slots) = (@unsent else return, coming_slots(@shown))
    @unsent = none

    // allow(unchecked-edit): If the saved weeks change, the trial is dropped and can't be saved.
    await Server.schedule.arrange(Seen.of(trial.seen), slots) catch error {
      take_back(trial, slots)
      fail error
    }

    await on.save(@unsent is some(later) and later.order != trial.order)
  }

  // A trial that couldn't be saved is unsent again, with any changes that were made on top of it.
  fn take_back(failed: Trial, slots: [Slot]) {
    match @unsent {
      none => @unsent = failed
      some(later) if later.seen == slots => @unsent = Trial { ..failed, order: later.order }
      else => {}  // This one began from someone else's change.
    }
  }
}
