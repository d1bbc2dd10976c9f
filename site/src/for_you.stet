// The parts of the first screen that are about the member who is looking.
import icons { Icon }
import locale
import messages
import ../../share/briefing
import ../../share/catch_up { Reading }
import ../../share/hearing
import ../../share/plan { Plan, Week }
import ./off_talks { OffBadge }
import ./parts { Seats, short_date }

const ideas_shown = 3
const readings_shown = 6

pub view NextTalk(plan: Plan) {
  week = plan.coming_weeks().first_where(it => it.talk?.speaker.id == plan.my_id) else return
  talk = week.talk else return

  <section class="next-talk tinted">
    <div>
      <small>{say(:your_next_talk(locale.date(week.date, :full)))}</small>
      <h2>{talk.title}</h2>
      <OffBadge plan={plan} week={week}/>
      <a href="/talks/{talk.id}">{say(:plan_recaps)}<Icon name={icons.arrow_right}/></a>
    </div>
    <MostMissed plan={plan} week={week}/>
  </section>
}

view MostMissed(plan: Plan, week: Week) {
  live advice = briefing.brief(plan, week)
  live missed = @advice.ranked.filter(need => need.gaps() > 0)
  live listeners = hearing.listeners(plan, week)

  <ul>
    for i, need in @missed if i < ideas_shown {
      <li>
        <span class="idea">{need.idea}</span>
        <Seats listeners={@listeners} lost={need.unheard}/>
        <span class="count">{say(:missed_by(need.unheard.size))}</span>
      </li>
    }
    if @missed.size > ideas_shown {
      <li class="note">{say(:more(@missed.size - ideas_shown))}</li>
    }
    if not @advice.unexplained.is_empty() {
      <li class="note flag">
        <Icon name={icons.flag}/>
        {say(:unexplained(locale.list(@advice.unexplained.map(need => need.idea))))}
      </li>
      for need in @advice.unexplained {
        if off_talks.flag_reason(plan, week, need.idea) is some(reason) {
          <li class="note">"{need.idea}: {reason}"</li>
        }
      }
    } else if @missed.is_empty() {
      <li class="note">{say(:all_set)}</li>
    }
  </ul>
}

pub view CatchUp(plan: Plan) {
  live readings = catch_up.readings(plan, plan.my_id)
  var shows_all = false

  <section id="catch-up">
    <h2>{say(:catch_up)}</h2>
    <p class="muted">
      {say(if @readings.is_empty() { :caught_up } else { :catch_up_hint })}
    </p>
    if not @readings.is_empty() {
      <ul class="list">
        for i, reading in @readings if @shows_all or i < readings_shown {
          <ReadingRow reading={reading}/>
        }
      </ul>
    }
    if not @shows_all and @readings.size > readings_shown {
      <button class="link" on.click={@shows_all = true}>
        {say(:more(@readings.size - readings_shown))}
      </button>
    }
  </section>
}

view ReadingRow(reading: Reading) {
  source = reading.missed.talk else return

  <li>
    <div>
      <strong>{reading.idea}</strong>
      <small>
        "{say(:needed_on(short_date(reading.needed.date)))} · "
        <a href="/talks/{source.id}">{source.title}</a>
      </small>
    </div>
  </li>
}

table Say                    | text: Literal? {
  your_next_talk(date: Text) | `Your next talk · {date}`
  plan_recaps                | `Plan your recaps`
  missed_by(count: Int)      | `missed by {count}`
  more(count: Int)           | `and {count} more`
  unexplained(ideas: Text)   | `Nobody has explained: {ideas}`
  all_set                    | `Your listeners will have heard all that you assume, or will hear your recap.`
  catch_up                   | `For you to catch up on`
  catch_up_hint              | `You miss the talks that explain these, and no recap comes in time.`
  caught_up                  | `Nothing for now. What you miss and will need is listed here.`
  needed_on(date: Text)      | `Needed on {date}`
}

Say is translated
