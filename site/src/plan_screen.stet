// The first screen: the term week by week, beside what it means for the member who is looking.
import icons { Icon }
import messages
import ../../share/briefing
import ../../share/hearing
import ../../share/plan { Plan, Week }
import ../../share/suggestions { Suggestion }
import ../../src/overview
import ./away_box { AwayBox }
import ./for_you { CatchUp, NextTalk }
import ./layout { Shell }
import ./off_talks { OffBadge }
import ./parts { DateTile }
import ./presses { Steady }
import ./suggested { GapHint, Promised, SuggestionLine }
import ./talk_time { MinutesUsed }
import ./week_badges { WeekBadges }

view PlanScreen() at "/" in Shell {
  live latest = await Server.overview.plan()

  <Steady latest={@latest} draw={PlanPage}/>
}

view PlanPage(plan: Plan) {
  live coming = plan.coming_weeks()
  live past = plan.past_weeks().reversed()
  live gaps = briefing.coming_gaps(plan)
  live suggested = suggestions.suggest(plan)

  <main class="flow">
    <header>
      <hgroup>
        <h1>
          if plan.about.name.is_blank() { {say(:title)} } else { {plan.about.name} }
        </h1>
        if not plan.about.meets.is_blank() { <p>{plan.about.meets}</p> }
      </hgroup>
      <a class="button primary" href="/propose"><Icon name={icons.plus}/>{say(:propose)}</a>
    </header>
    <NextTalk plan={plan}/>
    <div class="with-aside">
      <div class="stack sections">
        <section id="coming">
          <h2>{say(:coming)}</h2>
          if @coming.is_empty() {
            <div class="empty">
              <p>{say(:no_weeks)}</p>
              if plan.is_organizer { <a class="button" href="/weeks">{say(:add_weeks)}</a> }
            </div>
          } else {
            <p class="outlook">
              <strong>{say(:gaps(@gaps))}</strong>
              <Promised gaps={@gaps} suggested={@suggested}/>
            </p>
            <GapHint/>
            <WeekList plan={plan} weeks={@coming} suggested={@suggested}/>
          }
        </section>
        if not @past.is_empty() {
          <section id="past">
            <h2>{say(:past)}</h2><WeekList plan={plan} weeks={@past} suggested={[]}/>
          </section>
        }
      </div>
      <aside class="stack sections">
        <CatchUp plan={plan}/>
        <Unscheduled plan={plan}/>
      </aside>
    </div>
  </main>
}

view WeekList(plan: Plan, weeks: List<Week>, suggested: List<Suggestion>) {
  <ol class="weeks">
    for week in weeks {
      <WeekRow plan={plan} week={week} suggested={suggested}/>
    }
  </ol>
}

view WeekRow(plan: Plan, week: Week, suggested: List<Suggestion>) {
  live is_past = week.date < plan.today

  <li class.mine={week.talk?.speaker.id == plan.my_id}>
    <DateTile date={week.date}/>
    <div class="what">
      if week.talk is some(talk) {
        <h3><a href="/talks/{talk.id}">{talk.title}</a></h3>
        <p class="muted">
          "{talk.speaker.name} · {say(:listeners(hearing.listeners(plan, week).size))}"
          if week.date == plan.today { <strong>" · {say(:today)}"</strong> }
        </p>
        if not @is_past {
          <WeekBadges plan={plan} week={week}/>
        } else if plan.is_off(week) {
          <div class="chips"><OffBadge plan={plan} week={week}/></div>
        }
        <MinutesUsed talk={talk}/>
        <SuggestionLine week={week} suggested={suggested}/>
      } else {
        <p class="muted">
          {say(if @is_past { :no_talk } else { :open_week })}
        </p>
      }
    </div>
    <label class="away">
      <AwayBox week={week} my_id={plan.my_id}/>
      {say(if @is_past { :was_away } else { :will_be_away })}
    </label>
  </li>
}

view Unscheduled(plan: Plan) {
  if plan.unscheduled.is_empty() { return }

  <section id="unscheduled">
    <h2>{say(:unscheduled)}</h2>
    <ul class="list">
      for talk in plan.unscheduled {
        <li>
          <div>
            <a href="/talks/{talk.id}">{talk.title}</a>
            <small>{talk.speaker.name}</small>
            <small><MinutesUsed talk={talk}/></small>
          </div>
        </li>
      }
    </ul>
  </section>
}

table Say               | text: Literal? {
  title                 | `Algebra seminar`
  propose               | `Propose a talk`
  coming                | `Coming weeks`
  past                  | `Past weeks`
  no_weeks              | `No weeks are planned yet. The organizer adds them, and meanwhile anyone can propose a talk.`
  listeners(count: Int) | `{count, plural, one {# listener} other {# listeners}}`
  gaps(count: Int)      | `{count, plural, =0 {No gaps} one {# gap} other {# gaps}} now`
  add_weeks             | `Add weeks`
  today                 | `Today`
  open_week             | `Open week`
  no_talk               | `No talk`
  will_be_away          | `I’ll be away`
  was_away              | `I was away`
  unscheduled           | `Waiting for a week`
}

Say is translated
