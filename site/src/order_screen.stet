// The organizer tries out orders here, and sees what each would cost before anyone else does.
import calls { Seen }
import messages
import router
import widgets/toasts
import ../../share/briefing
import ../../share/ordering { Order }
import ../../share/plan { Plan, Slot }
import ../../share/suggestions
import ../../src/overview
import ../../src/schedule
import ./layout { Shell }
import ./order_board { OrderBoard }
import ./suggested { Promised }

// An order that isn't saved yet, and the weeks that it began from.
data Trial { seen: List<Slot>, order: Order }

view OrderScreen() at "/order" in Shell {
  live plan = await Server.overview.plan()

  <title>{say(:title)}</title>
  <main class="flow">
    <header><hgroup><h1>{say(:title)}</h1><p>{say(:lead)}</p></hgroup></header>
    if not @plan.is_organizer {
      <p class="alert">{say(:not_organizer)}</p>
    } else if @plan.coming_weeks().is_empty() {
      <div class="empty">
        <p>{say(:no_weeks)}</p><a class="button" href="/weeks">{say(:add_weeks)}</a>
      </div>
    } else {
      <OrderEditor saved={@plan}/>
    }
  </main>
}

view OrderEditor(saved: Plan) {
  var trial: Trial? = none
  live saved_slots = ordering.coming_slots(saved)
  live shown = if @trial is some(trial) and trial.seen == @saved_slots {
    ordering.preview(saved, trial.order)
  } else {
    saved
  }

  live gaps = briefing.coming_gaps(@shown)
  live is_changed = ordering.coming_slots(@shown) != @saved_slots
  live is_overtaken =
    @trial is some(trial) and trial.seen != @saved_slots and trial.order != ordering.current(saved)

  task warn_of_leaving {
    run while @is_changed

    await router.ask_before_leaving(say(:leave))
  }

  fn save() {
    // allow(unchecked-edit): If the saved weeks change, the trial is dropped and can't be saved.
    await Server.schedule.arrange(Seen.of(@saved_slots), ordering.coming_slots(@shown))
    @trial = none
    toasts.show(say(:saved), kind: :success)
  }

  if @is_overtaken {
    <p class="alert warning" role="alert">{say(:overtaken)}</p>
  }
  <div class="tally">
    <div role="status">
      <strong>{say(:gaps(@gaps))}</strong>
      <Promised gaps={@gaps} suggested={suggestions.suggest(@shown)}/>
      if @is_changed {
        <span class="badge">{say(:saved_gaps(briefing.coming_gaps(saved)))}</span>
      }
      <small>{say(:gap_hint)}</small>
    </div>
    <button disabled={not @is_changed} on.click={@trial = none}>{say(:discard)}</button>
    <button class="primary" disabled={not @is_changed} on.click={await save()}>{say(:save)}</button>
  </div>
  <OrderBoard plan={@shown} on.change={@trial = Trial { seen: @saved_slots, order: value }}/>
}

table Say                | text: Literal? {
  title                  | `Order the talks`
  lead                   | `Drag the talks to try an order. Nobody else sees it until you save.`
  not_organizer          | `Only an organizer can order the talks.`
  no_weeks               | `There are no coming weeks to put talks in.`
  gaps(count: Int)       | `{count, plural, =0 {No gaps} one {# gap} other {# gaps}} in this order`
  saved_gaps(count: Int) | `{count} in the saved one`
  gap_hint               | `A gap is one listener meeting one idea that they haven’t heard, with no recap.`
  add_weeks              | `Add weeks`
  discard                | `Discard`
  save                   | `Save order`
  saved                  | `The order has been saved.`
  leave                  | `This order isn’t saved. Leave anyway?`
  overtaken              | `The weeks changed while you were trying an order, so it wasn’t kept. This is how they stand now.`
}

Say is translated
