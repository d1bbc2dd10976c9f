// The organizer adds, moves and removes weeks here, corrects the past ones, and names the seminar.
import calls { Seen }
import editing { Draft }
import icons { Icon }
import locale
import messages
import time { Date }
import widgets/dialog
import widgets/toasts
import ../../share/about { About }
import ../../share/plan { Plan, Talk, Week }
import ../../src/overview
import ../../src/schedule
import ../../src/seminar
import ./layout { Field, Shell }
import ./parts { DateTile, names, short_date }
import ./presses { Steady }

view WeeksScreen() at "/weeks" in Shell {
  live latest = await Server.overview.plan()

  // The week as it was when its button was pressed. Its row can't hold this, since that goes if
  // someone else moves or removes the week, and the organizer has to be told.
  var moving: Week? = none

  <title>{say(:title)}</title>
  <main class="flow">
    <header><hgroup><h1>{say(:title)}</h1><p>{say(:lead)}</p></hgroup></header>
    <Steady latest={@latest}>
      view draw(plan) {
        if not plan.is_organizer {
          <p class="alert">{say(:not_organizer)}</p>
        } else {
          <div class="with-aside">
            if plan.weeks.is_empty() {
              <p class="empty">{say(:no_weeks)}</p>
            } else {
              <ul class="list calendar">
                for week in plan.weeks {
                  <WeekRow plan={plan} week={week} on.move={@moving = week}/>
                }
              </ul>
            }
            <aside class="stack">
              // These forms aren't held back. Each starts afresh as its save is answered, so it
              // needs what was just saved, or else "Add weeks" would offer a date that it has just
              // added.
              <AddWeeksForm next={@latest.weeks.last()?.date.plus_days(7) else @latest.today}/>
              <AboutForm saved={@latest.about}/>
            </aside>
          </div>
          if @moving is some(week) {
            <ChangeDateDialog plan={plan} week={week} on.close={@moving = none}/>
          }
        }
      }
    </Steady>
  </main>
}

view WeekRow(plan: Plan, week: Week, on.move) {
  live decision = calls.deciding_on(week.slot())
  live date = short_date(week.date)
  var is_correcting = false

  fn remove() {
    detail = if week.talk is some(talk) { say(:talk_will_wait(talk.title)) } else { "" }
    if await dialog.confirm(
      say(:remove_question(@date)),
      detail: detail,
      accept: say(:remove),
      is_destructive: true,
    ) {
      await Server.schedule.remove_week(@decision.seen)
    }
  }

  fn correct(talk_id: Text?) {
    await Server.schedule.correct(@decision.seen, talk_id)
    @is_correcting = false
  }

  <li tabindex="-1">
    <DateTile date={week.date}/>
    <div>
      <span class="title" class.muted={week.talk is none}>
        {week.talk?.title else say(:no_talk)}
      </span>
      <small>
        {locale.date(week.date, :full)}
        if week.talk is some(talk) { " · {talk.speaker.name}" }
      </small>
    </div>
    if week.date < plan.today {
      <button class="small" aria-label={say(:correct_week(@date))} on.click={@is_correcting = true}>
        {say(:correct)}
      </button>
    } else {
      <button class="small" aria-label={say(:change_date_of(@date))} on.click={on.move()}>
        {say(:change_date)}
      </button>
    }
    <button
      class="ghost icon"
      aria-label={say(:remove_week(@date))}
      data-tip={say(:remove_week(@date))}
      on.click={await remove()}
    >
      <Icon name={icons.trash_2}/>
    </button>
    if @is_correcting {
      <dialog.Dialog aria-label={say(:correct_week(@date))} on.close={@is_correcting = false}>
        // allow(unchecked-edit): `correct` sends the week as it was seen.
        <form on.submit={await correct(form)}>
          <h2>{say(:correct_week(@date))}</h2>
          <TalkChoice given={week.talk} waiting={plan.unscheduled}/>
          <footer>
            <button type="button" on.click={@is_correcting = false}>{say(:cancel)}</button>
            <button class="primary">{say(:save_correction)}</button>
          </footer>
        </form>
      </dialog.Dialog>
    }
  </li>
}

view ChangeDateDialog(plan: Plan, week: Week, on.close) {
  live old_date = short_date(week.date)
  live away = plan.members.filter(member => week.away.has(member.id))

  fn change(date: Date) {
    // allow(unchecked-edit): `week` is as it was when its button was pressed, and isn't refreshed.
    await Server.schedule.change_date(Seen.of(week.slot()), date)
    if date != week.date {
      toasts.show(say(:moved(locale.date(date, :full))), kind: :success)
    }

    await on.close()
  }

  <dialog.Dialog aria-label={say(:change_date_of(@old_date))} on.close={on.close()}>
    // allow(unchecked-edit): `change` sends the week as it was seen.
    <form key={week.date} on.submit={await change(form)}>
      <hgroup>
        <h2>{say(:change_date_of(@old_date))}</h2>
        <p>{week.talk?.title else say(:no_talk)}</p>
      </hgroup>
      <Field label={say(:new_date)} name="date" type="date" value="{week.date}" required/>
      if not @away.is_empty() {
        <p class="alert">{say(:absences_stay(@old_date, names(@away)))}</p>
      }
      <footer>
        <button type="button" on.click={on.close()}>{say(:cancel)}</button>
        <button class="primary">{say(:save_date)}</button>
      </footer>
    </form>
  </dialog.Dialog>
}

view TalkChoice(given: Talk?, waiting: List<Talk>) {
  <label>
    {say(:which_talk)}
    <select name="talk_id" value={given?.id else ""}>
      <option value="">{say(:no_talk)}</option>
      if given is some(talk) { <option value={talk.id}>{talk.title}</option> }
      for talk in waiting { <option value={talk.id}>{talk.title}</option> }
    </select>
  </label>
  <p class="muted">{say(:correct_hint)}</p>
}

view AddWeeksForm(next: Date) {
  // allow(unchecked-edit): The date is only a default, and replaces nothing.
  <form
    class="card"
    on.submit={
      await Server.schedule.add_weeks(form)
      form.reset()
    }
  >
    <h2>{say(:add_weeks)}</h2>
    <Field label={say(:first)} name="first" type="date" value="{next}" required/>
    <Field label={say(:count)} name="count" type="number" value="1" required/>
    <footer><button class="primary">{say(:add)}</button></footer>
  </form>
}

view AboutForm(saved: About) {
  var draft = Draft.of(saved)

  <form
    class="card"
    edits={edit @draft}
    key={1}
    on.submit={
      await Server.seminar.describe(form)
      toasts.show(say(:saved), kind: :success)
    }
  >
    <h2>{say(:seminar)}</h2>
    <Field label={say(:name)} value={edit @draft.name}/>
    <Field label={say(:meets)} value={edit @draft.meets}/>
    <footer><button>{say(:save)}</button></footer>
  </form>
}

table Say                                | text: Literal? {
  title                                  | `Weeks`
  lead                                   | `The dates on which the seminar meets. For a holiday or a strike, change a week’s date or remove it.`
  not_organizer                          | `Only an organizer can set the weeks.`
  no_weeks                               | `Add the term’s weeks to begin. If it has already started, add the past ones too.`
  no_talk                                | `No talk`
  remove                                 | `Remove`
  remove_week(date: Text)                | `Remove {date}`
  remove_question(date: Text)            | `Remove the week of {date}?`
  talk_will_wait(title: Text)            | `“{title}” will go back to waiting for a week.`
  correct                                | `Correct`
  correct_week(date: Text)               | `Correct {date}`
  which_talk                             | `Which talk was given?`
  correct_hint                           | `To choose a talk that has another week, take it off the calendar first.`
  save_correction                        | `Save correction`
  change_date                            | `Change date`
  change_date_of(date: Text)             | `Change date of {date}`
  new_date                               | `New date`
  absences_stay(date: Text, names: Text) | `Away on {date}: {names}. Absences stay with their date, so anyone who will miss the new one has to mark it.`
  save_date                              | `Save date`
  moved(date: Text)                      | `That week is now on {date}.`
  cancel                                 | `Cancel`
  add_weeks                              | `Add weeks`
  first                                  | `First date`
  count                                  | `Number of weeks`
  add                                    | `Add`
  seminar                                | `The seminar`
  name                                   | `Name`
  meets                                  | `Time and place`
  save                                   | `Save`
  saved                                  | `The seminar’s details have been saved.`
}

Say is translated
