// The ideas on a talk's screen, each with who won't have heard it and what a recap would do.
import icons { Icon }
import locale
import messages
import ../../share/briefing { Need }
import ../../share/hearing
import ../../share/plan { Plan, Talk, Week }
import ../../share/recaps { Effect }
import ../../share/suggestions { Suggestion }
import ../../src/talks
import ./off_talks
import ./parts { Seats, names, short_date }
import ./suggested { SuggestedEarlier }

pub view RecapList(
  plan: Plan,
  week: Week,
  talk: Talk,
  suggested: List<Suggestion>,
  needs: List<Need>,
) {
  <ol class="needs">
    for need in needs {
      <NeedRow plan={plan} week={week} talk={talk} suggested={suggested} need={need}/>
    }
  </ol>
}

view NeedRow(plan: Plan, week: Week, talk: Talk, suggested: List<Suggestion>, need: Need) {
  live listeners = hearing.listeners(plan, week)
  live effects = recaps.effects(plan, week, need.idea)

  <li class="need" class.recapped={need.is_recapped} data-idea={need.idea}>
    <div class="need-idea">
      <h3>{need.idea}</h3>
      <small class="origin">{origin(plan, week, need)}</small>
      <SuggestedEarlier week={week} idea={need.idea} suggested={suggested}/>
    </div>
    <div class="need-count">
      <Seats listeners={@listeners} lost={need.unheard}/>
      <strong class="count">{say(:unheard(need.unheard.size, @listeners.size))}</strong>
      if not need.unheard.is_empty() { <small class="who">{names(need.unheard)}</small> }
    </div>
    if talk.speaker.id == plan.my_id {
      <RecapButton talk={talk} need={need}/>
    } else if need.is_recapped {
      <span class="badge success">{say(:recap_planned)}</span>
    }
    <LaterTalks idea={need.idea} effects={@effects} is_recapped={need.is_recapped}/>
  </li>
}

view RecapButton(talk: Talk, need: Need) {
  <button
    class="small"
    aria-label={say(:recap_idea(need.idea))}
    aria-pressed={need.is_recapped}
    on.click={await Server.talks.set_recap(talk.id, need.idea, not need.is_recapped)}
  >
    if need.is_recapped {
      <Icon name={icons.check}/>
      {say(:recap_planned)}
    } else {
      <Icon name={icons.plus}/>
      {say(:add_recap)}
    }
  </button>
}

// In a full year, each of 40 ideas may help dozens of talks.
const nearest_shown = 3

view LaterTalks(idea: Str, effects: List<Effect>, is_recapped: Bool) {
  var shows_all = false
  live helped = effects.filter(effect => not effect.helped().is_empty())

  if not @helped.is_empty() {
    <div class="later">
      <p>
        {say(if is_recapped { :helps(@helped.size) } else { :would_help(@helped.size) })}
      </p>
      <ul>
        for i, effect in @helped if @shows_all or i < nearest_shown key effect.later.date {
          <LaterTalk idea={idea} effect={effect}/>
        }
      </ul>
      if @helped.size > nearest_shown {
        <button class="link" aria-expanded={@shows_all} on.click={@shows_all = not @shows_all}>
          {say(if @shows_all { :fewer } else { :more(@helped.size - nearest_shown) })}
        </button>
      }
    </div>
  } else if not effects.is_empty() {
    <p class="later no-help">{say(:no_help)}</p>
  }
}

view LaterTalk(idea: Str, effect: Effect) {
  talk = effect.later.talk else return

  <li>
    <span>
      <a href="/talks/{talk.id}">{talk.title}</a>
      <small>" {talk.speaker.name}, {short_date(effect.later.date)}"</small>
      if effect.later.recaps(idea) {
        " " <span class="badge success">{say(:recaps_already)}</span>
      }
    </span>
    <span class="change" tabindex="0" data-tip={say(:reaches(names(effect.helped())))}>
      {say(:falls(effect.without_recap.size, effect.with_recap.size))}
    </span>
  </li>
}

// Says where the idea is explained, and where it has been recapped so far.
fn origin(plan: Plan, week: Week, need: Need) -> Text {
  earlier = hearing.lessons(plan, need.idea, week.date)
  recapped = earlier.filter(it => it.recaps(need.idea))
  explained = if need.is_explained {
    say(:explained(dates(earlier.filter(it => it.explains(need.idea)))))
  } else if off_talks.flag_reason(plan, week, need.idea) is some(reason) {
    reason
  } else if plan.first_to_explain(need.idea) is some(later) {
    say(:explained_later(short_date(later.date)))
  } else if plan.unscheduled.first_where(it => it.explains.has(need.idea)) is some(waiting) {
    say(:explained_unscheduled(waiting.title))
  } else if plan.weeks.first_where(it => it.explains(need.idea))?.talk is some(off) {
    say(:explained_later_but_off(off.title))
  } else {
    say(:never_explained)
  }

  if recapped.is_empty() { explained } else { "{explained} · {say(:recapped(dates(recapped)))}" }
}

fn dates(weeks: [Week]) -> Text { locale.list(weeks.map(week => short_date(week.date))) }

table Say                              | text: Literal? {
  unheard(count: Int, listeners: Int)  | `{count, plural, =0 {Nobody has missed it} other {# of {listeners} won’t have heard it}}`
  add_recap                            | `Add a recap`
  recap_planned                        | `Recap included`
  recap_idea(idea: Text)               | `Recap {idea}`
  would_help(count: Int)               | `A recap here would also help {count, plural, one {a later talk} other {# later talks}}`
  helps(count: Int)                    | `This recap also helps {count, plural, one {a later talk} other {# later talks}}`
  more(count: Int)                     | `and {count} more`
  fewer                                | `Show fewer`
  recaps_already                       | `Recaps it already`
  no_help                              | `A recap here makes no difference to the later talks.`
  falls(before: Int, after: Int)       | `{before} → {after} won’t have heard it`
  reaches(names: Text)                 | `The recap reaches {names}`
  explained(dates: Text)               | `Explained on {dates}`
  recapped(dates: Text)                | `Recapped on {dates}`
  explained_later(date: Text)          | `Not explained until {date}`
  explained_unscheduled(title: Text)   | `Explained in “{title}”, which has no week yet`
  explained_later_but_off(title: Text) | `Explained in “{title}”, which comes later and is off`
  never_explained                      | `No talk explains it`
}

Say is translated
