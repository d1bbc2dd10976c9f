// What the screens say about the recaps that are suggested, and the gaps that they close.
import icons { Icon }
import locale
import messages
import ../../share/outline { IdeaList, IdeaName }
import ../../share/plan { Plan, Talk, Week }
import ../../share/suggestions { Suggestion }
import ../../src/recap_time

// The suggestion on a talk's own screen. `suggested` has the whole term's.
pub view SuggestionCard(plan: Plan, week: Week, talk: Talk, suggested: List<Suggestion>) {
  own = suggested.first_where(it => it.week.date == week.date) else return
  total = own.choice.total
  is_mine = talk.speaker.id == plan.my_id

  <section id="suggestion">
    <h2>{say(:title)}</h2>
    if own.choice.offers.is_empty() {
      <p class="muted">
        {say(if talk.minutes_left() > 0 { :none_helps } else { :no_time })}
      </p>
    } else {
      <div class="offer tinted">
        <ol>
          for offer in own.choice.offers {
            <li>
              <strong>{offer.idea}</strong>
              <span class="muted length">{say(:minutes(offer.length))}</span>
              if is_mine { <RuleOutButton talk_id={talk.id} idea={offer.idea}/> }
            </li>
          }
        </ol>
        <p class="total">{say(:total(total.minutes, total.here, total.later))}</p>
        if is_mine {
          <button
            class="primary"
            on.click={await Server.recap_time.take_suggestion(talk.id, as_list(own.ideas()))}
          >
            <Icon name={icons.plus}/>{say(:take_it(own.choice.offers.size))}
          </button>
        }
      </div>
    }
    if suggested.any(it => it.week.date < week.date and not it.choice.offers.is_empty()) {
      <small class="muted">{say(:counts_on_earlier)}</small>
    }
  </section>
}

fn as_list(ideas: [Text]) -> IdeaList {
  names = ideas.map(idea => IdeaName.of(idea) else panic("a saved talk explains it"))
  IdeaList.of(names) else panic("at most 30 recaps fit in a talk")
}

view RuleOutButton(talk_id: Str, idea: Str) {
  <button
    class="ghost icon small"
    aria-label={say(:rule_out(idea))}
    data-tip={say(:rule_out(idea))}
    on.click={await Server.recap_time.set_ruled_out(talk_id, idea, true)}
  >
    <Icon name={icons.x}/>
  </button>
}

// Names the earlier talks whose suggestions have an idea that this week's talk assumes.
pub view SuggestedEarlier(week: Week, idea: Str, suggested: List<Suggestion>) {
  live titles = suggested
    .filter(it => it.week.date < week.date and it.ideas().has(idea))
    .filter_map(it => it.week.talk?.title)

  if week.assumes(idea) and not @titles.is_empty() {
    <small class="suggested-earlier">
      {say(:earlier(locale.list(@titles.map(title => "“{title}”"))))}
    </small>
  }
}

// A week's suggestion in one line, if it gets one.
pub view SuggestionLine(week: Week, suggested: List<Suggestion>) {
  ideas = suggested.first_where(it => it.week.date == week.date)?.ideas() else return

  <div class="suggested" class.muted={ideas.is_empty()}>
    <Icon name={icons.lightbulb}/>
    <span>
      {say(if ideas.is_empty() { :nothing } else { :line(locale.list(ideas)) })}
    </span>
  </div>
}

// What would be left of the term's `gaps`.
pub view Promised(gaps: Int, suggested: List<Suggestion>) {
  <span class="promised">{say(:promised(gaps - suggestions.gaps_closed(suggested)))}</span>
}

pub view GapHint() { <small class="muted">{say(:gap_hint)}</small> }

table Say                                    | text: Literal? {
  title                                      | `Suggested recaps`
  none_helps                                 | `None, since no other recap that qualifies and fits would close a gap.`
  no_time                                    | `None, since this talk has no minutes left.`
  minutes(count: Int)                        | `{count} min`
  total(minutes: Int, here: Int, later: Int) | `In {minutes, plural, one {# minute} other {# minutes}}, this closes {here, plural, one {# gap} other {# gaps}} here and {later} in later talks.`
  take_it(count: Int)                        | `{count, plural, one {Add this recap} other {Add these recaps}}`
  rule_out(idea: Text)                       | `Don’t suggest {idea}`
  counts_on_earlier                          | `This counts on the earlier speakers taking their suggestions.`
  earlier(titles: Text)                      | `A recap of it is suggested for {titles}`
  line(ideas: Text)                          | `Suggested: {ideas}`
  nothing                                    | `No recap is suggested`
  promised(count: Int)                       | `{count, number} if all suggestions are taken`
  gap_hint                                   | `A gap is one listener meeting one idea that they haven’t heard, with no recap.`
}

Say is translated
