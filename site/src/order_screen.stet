// The organizer tries out orders here, and sees what each would cost before anyone else does.
import messages
import router
import widgets/toasts
import ../../share/briefing
import ../../share/ordering { coming_slots }
import ../../share/plan { Plan }
import ../../share/suggestions
import ../../src/overview
import ./layout { Shell }
import ./order_board { OrderBoard }
import ./presses { Steady }
import ./suggested { GapHint, Promised }
import ./trial_order

view OrderScreen() at "/order" in Shell {
  live latest = await Server.overview.plan()

  <title>{say(:title)}</title>
  <main class="flow">
    <header><hgroup><h1>{say(:title)}</h1><p>{say(:lead)}</p></hgroup></header>
    <Steady latest={@latest}>
      view draw(held) {
        // A change to the weeks isn't held back, since a move has to begin from them as they are.
        plan = if coming_slots(held) == coming_slots(@latest) { held } else { @latest }
        if not plan.is_organizer {
          <p class="alert">{say(:not_organizer)}</p>
        } else if plan.coming_weeks().is_empty() {
          <div class="empty">
            <p>{say(:no_weeks)}</p><a class="button" href="/weeks">{say(:add_weeks)}</a>
          </div>
        } else {
          <OrderEditor saved={plan}/>
        }
      }
    </Steady>
  </main>
}

view OrderEditor(saved: Plan) {
  live orders = trial_order.orders(saved, on.save: confirm_save(has_more: value))
  live gaps = briefing.coming_gaps(@orders.shown)

  // On a phone, the talks move up when this goes.
  live saved_gaps = presses.steady(
    if @orders.differs_from_saved { some(briefing.coming_gaps(saved)) } else { none }
  )

  task warn_of_leaving {
    run while @orders.differs_from_sent or @orders.differs_from_saved

    await router.ask_before_leaving(say(:leave))
  }

  fn confirm_save(has_more: Bool) {
    toasts.show(say(if has_more { :saved_in_part } else { :saved }), kind: :success)
  }

  if @orders.is_overtaken {
    <p class="alert warning" role="alert">{say(:overtaken)}</p>
  }
  <div class="tally tinted">
    <div role="status">
      <strong>{say(:gaps(@gaps))}</strong>
      <Promised gaps={@gaps} suggested={suggestions.suggest(@orders.shown)}/>
      if @saved_gaps.value is some(count) {
        <span class="badge">{say(:saved_gaps(count))}</span>
      }
      <GapHint/>
    </div>
    <button disabled={not @orders.differs_from_sent} on.click={@orders.discard()}>
      {say(:discard)}
    </button>
    <button
      class="primary"
      disabled={not @orders.differs_from_sent}
      on.click={await @orders.save()}
    >
      {say(:save)}
    </button>
  </div>
  <OrderBoard plan={@orders.shown} on.change={@orders.try_out(value)}/>
}

table Say                | text: Literal? {
  title                  | `Order the talks`
  lead                   | `Drag the talks to try an order. Nobody else sees it until you save.`
  not_organizer          | `Only an organizer can order the talks.`
  no_weeks               | `There are no coming weeks to put talks in.`
  gaps(count: Int)       | `{count, plural, =0 {No gaps} one {# gap} other {# gaps}} in this order`
  saved_gaps(count: Int) | `{count} in the saved one`
  add_weeks              | `Add weeks`
  discard                | `Discard`
  save                   | `Save order`
  saved                  | `The order has been saved.`
  saved_in_part          | `The order has been saved. What you’ve changed since isn’t saved yet.`
  leave                  | `This order isn’t saved. Leave anyway?`
  overtaken              | `The weeks changed while you were trying an order, so it wasn’t kept. This is how they stand now.`
}

Say is translated
