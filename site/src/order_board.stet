// The coming weeks and the waiting talks, as two lists to drag between.
import icons { Icon }
import messages
import extra/sortable
import ../../share/briefing
import ../../share/ordering { Order }
import ../../share/plan { Plan, Talk, Week }
import ./parts { DateTile }
import ./week_badges { WeekBadges }

// A card with no talk is an open week, and one with no week is a waiting talk.
data Card { id: Text, place: Int, week: Week?, talk: Talk? }

const weeks_list = 0
const waiting_list = 1

pub view OrderBoard(plan: Plan, on.change: Order) {
  live order = ordering.current(plan)
  live lists = [week_cards(plan), waiting_cards(plan)]
  live board = sortable.board(
    @lists,
    card => card.id,
    card => card.talk?.title else say(:open_week),
    on.move: drop(value),
  )

  fn drop(move: sortable.Move<Text>) {
    (from, to) = (move.from, move.to)
    match (from.list == weeks_list, to.list == weeks_list) {
      (true, true) => on.change(ordering.moved(@order, from.index, to.index))
      (true, false) => on.change(ordering.taken_off(@order, from.index))
      (false, true) => on.change(ordering.added(@order, move.id, to.index))
      (false, false) => {}
    }
  }

  <div class="with-aside order-board">
    <div class="stack sections">
      <section id="ordered">
        <h2>{say(:coming)}</h2>
        <sortable.Column board={@board} index={weeks_list} label={say(:coming)}>
          view row(card) {
            <WeekCard
              plan={plan}
              card={card}
              on.take_off={on.change(ordering.taken_off(@order, card.place))}
            />
          }
        </sortable.Column>
      </section>
    </div>
    <aside class="stack sections">
      <section id="waiting">
        <h2>{say(:waiting)}</h2>
        <p class="muted">
          {say(if plan.unscheduled.is_empty() { :none_waiting } else { :waiting_hint })}
        </p>
        <sortable.Column board={@board} index={waiting_list} label={say(:waiting)}>
          view row(card) {
            <WaitingCard
              card={card}
              open_week={@order.find(none)}
              on.place={on.change(ordering.added(@order, card.id, value))}
            />
          }
        </sortable.Column>
      </section>
    </aside>
  </div>
}

fn week_cards(plan: Plan) -> List<Card> {
  var cards = List<Card>()
  for place, week in plan.coming_weeks() {
    id = week.talk?.id else "open-{cards.count(card => card.talk is none)}"
    cards.push(Card { id, place, week, talk: week.talk })
  }

  cards
}

fn waiting_cards(plan: Plan) -> List<Card> {
  plan.unscheduled.map(talk => Card { id: talk.id, place: 0, week: none, talk })
}

view WeekCard(plan: Plan, card: Card, on.take_off) {
  <div class="order-card">
    if card.week is some(week) { <DateTile date={week.date}/> }
    if card.talk is some(talk) {
      <div class="what">
        <strong>{talk.title}</strong>
        <small>
          {talk.speaker.name}
          if card.week is some(week) { " · {say(:gaps(briefing.gap_count(plan, week)))}" }
        </small>
        if card.week is some(week) { <WeekBadges plan={plan} week={week}/> }
      </div>
      <button
        class="ghost icon"
        aria-label={say(:take_off(talk.title))}
        data-tip={say(:take_off(talk.title))}
        on.click={on.take_off()}
      >
        <Icon name={icons.x}/>
      </button>
    } else {
      <div class="what muted">{say(:open_week)}</div>
    }
  </div>
}

view WaitingCard(card: Card, open_week: Int?, on.place: Int) {
  talk = card.talk else return

  <div class="order-card">
    <div class="what"><strong>{talk.title}</strong><small>{talk.speaker.name}</small></div>
    if open_week is some(place) {
      <button
        class="ghost icon"
        aria-label={say(:place(talk.title))}
        data-tip={say(:place(talk.title))}
        on.click={on.place(place)}
      >
        <Icon name={icons.calendar_plus}/>
      </button>
    }
  </div>
}

table Say               | text: Literal? {
  coming                | `Coming weeks`
  waiting               | `Waiting for a week`
  waiting_hint          | `Drag one in among the weeks.`
  none_waiting          | `No talk is waiting. Drag one here to free its week.`
  open_week             | `Open week`
  gaps(count: Int)      | `{count, plural, =0 {no gaps} one {# gap} other {# gaps}}`
  take_off(title: Text) | `Take “{title}” off the calendar`
  place(title: Text)    | `Give “{title}” the first open week`
}

Say is translated
