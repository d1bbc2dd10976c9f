// One talk, with what its speaker should go over again. Every member can read it.
import icons { Icon }
import locale
import messages
import ../../share/briefing
import ../../share/hearing
import ../../share/plan { Plan, Talk, Week }
import ../../share/recaps
import ../../share/suggestions
import ../../src/overview
import ./layout { Shell }
import ./off_talks { OffAlert }
import ./parts { Byline, IdeaChips, names }
import ./presses { Steady }
import ./recap_list { RecapList }
import ./suggested { SuggestionCard }
import ./talk_time { TalkTime }

view TalkScreen(id: Text) at "/talks/{id}" in Shell {
  live latest = await Server.overview.plan()

  <main class="flow">
    <Steady latest={@latest}>
      view draw(plan) {
        if plan.talks().first_where(talk => talk.id == id) is some(talk) {
          <TalkPage plan={plan} talk={talk}/>
        } else {
          <h1>{say(:deleted)}</h1>
        }
      }
    </Steady>
  </main>
}

view TalkPage(plan: Plan, talk: Talk) {
  live week = plan.week_of(talk.id)

  <title>{talk.title}</title>
  <header>
    <hgroup>
      <h1>{talk.title}</h1>
      <p class="row">
        <Byline speaker={talk.speaker}/>
        <span class="when">
          if @week is some(week) { {locale.date(week.date, :full)} } else { {say(:no_week)} }
        </span>
      </p>
    </hgroup>
    if talk.speaker.id == plan.my_id {
      <a class="button" href="/talks/{talk.id}/edit">
        <Icon name={icons.pencil}/>{say(:edit_talk)}
      </a>
    }
  </header>
  <div class="with-aside">
    <div class="stack sections">
      if @week is some(week) {
        <Advice plan={plan} week={week} talk={talk}/>
      } else {
        <p class="alert">{say(:no_week_hint)}</p>
        <TalkTime plan={plan} talk={talk}/>
        <section>
          <h2>{say(:assumes)}</h2><IdeaChips ideas={talk.assumes} empty={say(:nothing_listed)}/>
        </section>
        if not talk.recaps.is_empty() {
          <section><h2>{say(:recaps)}</h2><IdeaChips ideas={talk.recaps} empty=""/></section>
        }
      }
    </div>
    <aside class="stack sections">
      if not talk.summary.is_blank() {
        <section><h2>{say(:summary)}</h2><p class="summary">{talk.summary}</p></section>
      }
      <section id="explains">
        <h2>{say(:explains)}</h2><IdeaChips ideas={talk.explains} empty={say(:nothing_listed)}/>
      </section>
      if @week is some(week) { <Room plan={plan} week={week}/> }
    </aside>
  </div>
}

view Advice(plan: Plan, week: Week, talk: Talk) {
  live advice = briefing.brief(plan, week)
  live extras = recaps.extras(plan, week).map(idea => briefing.need(plan, week, idea))
  live suggested = if week.date < plan.today { [] } else { suggestions.suggest(plan) }

  if plan.is_off(week) {
    <OffAlert week={week}/>
  } else if week.date < plan.today {
    <p class="alert">{say(:already_given)}</p>
  }
  <TalkTime plan={plan} talk={talk}/>
  <SuggestionCard plan={plan} week={week} talk={talk} suggested={@suggested}/>
  if talk.assumes.is_empty() { <p class="empty">{say(:assumes_nothing)}</p> }
  if not @advice.ranked.is_empty() {
    <section id="ranked">
      <hgroup><h2>{say(:ranked)}</h2><p>{say(:ranked_hint)}</p></hgroup>
      <RecapList plan={plan} week={week} talk={talk} suggested={@suggested} needs={@advice.ranked}/>
    </section>
  }
  if not @advice.unexplained.is_empty() {
    <section id="unexplained">
      <hgroup>
        <h2><Icon name={icons.flag}/>{say(:unexplained)}</h2>
        <p>{say(:unexplained_hint)}</p>
      </hgroup>
      <RecapList
        plan={plan}
        week={week}
        talk={talk}
        suggested={@suggested}
        needs={@advice.unexplained}
      />
    </section>
  }
  if not @extras.is_empty() {
    <section id="extras">
      <hgroup><h2>{say(:extras)}</h2><p>{say(:extras_hint)}</p></hgroup>
      <RecapList plan={plan} week={week} talk={talk} suggested={@suggested} needs={@extras}/>
    </section>
  }
}

view Room(plan: Plan, week: Week) {
  live listeners = hearing.listeners(plan, week)
  live away = plan.members.filter(member => week.away.has(member.id))

  <section id="room">
    <h2>{say(:listeners(@listeners.size))}</h2>
    if not @listeners.is_empty() { <p>{names(@listeners)}</p> }
    if not @away.is_empty() { <p class="muted">{say(:away(names(@away)))}</p> }
  </section>
}

table Say               | text: Literal? {
  deleted               | `That talk has been deleted.`
  edit_talk             | `Edit`
  no_week               | `No week yet`
  no_week_hint          | `Once the organizer gives this talk a week, its assumed ideas will be ranked here by who missed them.`
  summary               | `Summary`
  explains              | `Explains`
  assumes               | `Assumes`
  recaps                | `Recaps`
  nothing_listed        | `No ideas are listed.`
  already_given         | `This talk has been given. Later speakers count on what it lists, so its speaker can still correct that.`
  assumes_nothing       | `This talk assumes nothing, so it needs no recap.`
  ranked                | `What needs a recap`
  ranked_hint           | `The ideas that this talk assumes, with the most missed first.`
  unexplained           | `Nobody has explained these yet`
  unexplained_hint      | `No earlier talk explains them. They need a place in this talk, or a change to the order.`
  extras                | `For the later speakers`
  extras_hint           | `This talk doesn’t assume these, but could go over them for the talks that follow.`
  listeners(count: Int) | `{count, plural, =0 {No listeners} one {# listener} other {# listeners}}`
  away(names: Text)     | `Away: {names}`
}

Say is translated
