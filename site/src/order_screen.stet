// The organizer tries out orders here, and sees what each would cost before anyone else does.
import calls { Seen }
import messages
import router
import widgets/toasts
import ../../share/briefing
import ../../share/ordering { Order }
import ../../share/plan { Plan, Slot }
import ../../share/suggestions
import ../../src/overview
import ../../src/schedule
import ./layout { Shell }
import ./order_board { OrderBoard }
import ./presses
import ./suggested { Promised }

// An order that isn't saved yet, and the weeks that it began from.
data Trial { seen: List<Slot>, order: Order }

view OrderScreen() at "/order" in Shell {
  live latest = await Server.overview.plan()
  live steady = presses.steady(@latest)

  // A change to the weeks isn't held back, since a move has to begin from them as they are.
  live has_same_weeks = ordering.coming_slots(@steady.value) == ordering.coming_slots(@latest)
  live plan = if @has_same_weeks { @steady.value } else { @latest }

  <title>{say(:title)}</title>
  <main class="flow">
    <header><hgroup><h1>{say(:title)}</h1><p>{say(:lead)}</p></hgroup></header>
    if not @plan.is_organizer {
      <p class="alert">{say(:not_organizer)}</p>
    } else if @plan.coming_weeks().is_empty() {
      <div class="empty">
        <p>{say(:no_weeks)}</p><a class="button" href="/weeks">{say(:add_weeks)}</a>
      </div>
    } else {
      <OrderEditor saved={@plan}/>
    }
  </main>
}

view OrderEditor(saved: Plan) {
  var trial: Trial? = none
  live saved_slots = ordering.coming_slots(saved)

  // A trial begins from the order that's on its way, if there is one, and so outlasts that save.
  live sending = Server.schedule.arrange.pending.last()?.args
  live base = if @sending is some(sending) and sending.seen.value == @saved_slots {
    ordering.preview(saved, sending.slots.map(slot => slot.talk_id))
  } else {
    saved
  }

  live base_slots = ordering.coming_slots(@base)
  live shown = if @trial is some(trial) and trial.seen == @base_slots {
    ordering.preview(saved, trial.order)
  } else {
    @base
  }

  live gaps = briefing.coming_gaps(@shown)
  live is_changed = ordering.coming_slots(@shown) != @base_slots
  live is_unsaved = ordering.coming_slots(@shown) != @saved_slots

  // On a phone, the talks move up when this goes.
  live saved_gaps =
    presses.steady(if @is_unsaved { some(briefing.coming_gaps(saved)) } else { none })
  live is_overtaken =
    @trial is some(trial) and trial.seen != @base_slots and trial.order != ordering.current(@base)

  task warn_of_leaving {
    run while @is_changed or @is_unsaved

    await router.ask_before_leaving(say(:leave))
  }

  fn save() {
    (sent, slots) = (@trial else return, ordering.coming_slots(@shown))
    @trial = none

    // allow(unchecked-edit): If the saved weeks change, the trial is dropped and can't be saved.
    await Server.schedule.arrange(Seen.of(sent.seen), slots) catch error {
      // The order is a trial again, with any changes that were made to it meanwhile.
      if @trial is none or @trial?.seen == slots {
        @trial = Trial { ..sent, order: @trial?.order else sent.order }
      }

      fail error
    }

    has_more = @trial is some(trial) and trial.order != sent.order
    toasts.show(say(if has_more { :saved_in_part } else { :saved }), kind: :success)
  }

  if @is_overtaken {
    <p class="alert warning" role="alert">{say(:overtaken)}</p>
  }
  <div class="tally">
    <div role="status">
      <strong>{say(:gaps(@gaps))}</strong>
      <Promised gaps={@gaps} suggested={suggestions.suggest(@shown)}/>
      if @saved_gaps.value is some(count) {
        <span class="badge">{say(:saved_gaps(count))}</span>
      }
      <small>{say(:gap_hint)}</small>
    </div>
    <button disabled={not @is_changed} on.click={@trial = none}>{say(:discard)}</button>
    <button class="primary" disabled={not @is_changed} on.click={await save()}>{say(:save)}</button>
  </div>
  <OrderBoard plan={@shown} on.change={@trial = Trial { seen: @base_slots, order: value }}/>
}

table Say                | text: Literal? {
  title                  | `Order the talks`
  lead                   | `Drag the talks to try an order. Nobody else sees it until you save.`
  not_organizer          | `Only an organizer can order the talks.`
  no_weeks               | `There are no coming weeks to put talks in.`
  gaps(count: Int)       | `{count, plural, =0 {No gaps} one {# gap} other {# gaps}} in this order`
  saved_gaps(count: Int) | `{count} in the saved one`
  gap_hint               | `A gap is one listener meeting one idea that they haven’t heard, with no recap.`
  add_weeks              | `Add weeks`
  discard                | `Discard`
  save                   | `Save order`
  saved                  | `The order has been saved.`
  saved_in_part          | `The order has been saved. What you’ve changed since isn’t saved yet.`
  leave                  | `This order isn’t saved. Leave anyway?`
  overtaken              | `The weeks changed while you were trying an order, so it wasn’t kept. This is how they stand now.`
}

Say is translated
