// A talk's minutes for recaps, and the fields in which its speaker sets them.
import calls
import fields
import icons { Icon }
import locale
import messages
import extra/data_table
import ../../share/minutes { Length, Minutes }
import ../../share/plan { Plan, Talk, without_repeats }
import ../../src/recap_time
import ./presses

pub view MinutesUsed(talk: Talk) {
  live left = talk.minutes_left()

  <span class="minutes">
    <Icon name={icons.timer}/>
    <span class="used">{say(:used(talk.minutes_used(), talk.minutes))}</span>
    if @left < 0 { <strong class="over">{say(:over(-@left))}</strong> }
  </span>
}

pub view TalkTime(plan: Plan, talk: Talk) {
  live ruled_out = talk.preferences.filter(it => it.is_ruled_out).map(it => it.idea)

  <section id="time">
    <h2>{say(:title)}</h2>
    <MinutesUsed talk={talk}/>
    if not @ruled_out.is_empty() {
      <p class="muted ruled-out">{say(:ruled_out(locale.list(@ruled_out)))}</p>
    }
    if talk.speaker.id == plan.my_id { <TimeFields plan={plan} talk={talk}/> }
  </section>
}

// Each field is saved as it changes. It shows its new value at once, and goes back if that fails.
view TimeFields(plan: Plan, talk: Talk) {
  var is_open = false
  live sent = presses.being_saved(Server.recap_time.set_minutes.pending_for(talk.id)?.minutes)
  live minutes = @sent.value else talk.minutes

  <div class="row time-fields">
    <label>
      {say(:available)}
      <input
        inputmode="numeric"
        value="{@minutes}"
        on.change={Server.recap_time.set_minutes(talk.id, typed_minutes(value))}
      />
    </label>
    <button aria-expanded={@is_open} on.click={@is_open = not @is_open}>
      {say(:preferences)}
      <Icon name={if @is_open { icons.chevron_up } else { icons.chevron_down }}/>
    </button>
  </div>
  if @is_open { <PreferenceTable plan={plan} talk={talk}/> }
}

// Outside a form, a field that's read as a number would only say that it isn't valid.
fn typed_minutes(text: Str) -> Minutes {
  if text.trim().to_int() is some(number) and Minutes.of(number) is some(minutes) { return minutes }
  fail calls.invalid("Allow from 0 to 30 whole minutes for recaps.")
}

fn typed_length(text: Str) -> Length {
  if text.trim().to_int() is some(number) and Length.of(number) is some(length) { return length }
  fail calls.invalid("A recap takes from 1 to 30 whole minutes.")
}

data IdeaRow { idea: Text }

IdeaRow is fields.Fields

// The talk's own ideas come first, and then all that could be suggested. Any other that has a
// length or a ruling is listed too, so that it can be reset.
fn idea_rows(plan: Plan, talk: Talk) -> List<IdeaRow> {
  explained = if plan.week_of(talk.id) is some(week) {
    plan.explained_before(week.date)
  } else {
    []
  }

  others = explained.filter(idea => not talk.explains.has(idea))
  ideas = talk.assumes + talk.recaps + others + talk.preferences.map(it => it.idea).sorted()
  without_repeats(ideas).map(idea => IdeaRow { idea })
}

view PreferenceTable(plan: Plan, talk: Talk) {
  live columns = [
    data_table.column("idea", say(:idea), cell_class: "wrap"),
    data_table.column("length", say(:length), width: 88, has_data: false),
    data_table.column("ruling", say(:rule_out), width: 88, has_data: false),
  ]

  live table = data_table.table(idea_rows(plan, talk), row => row.idea, @columns, is_paged: false)

  <data_table.Search table={@table} label={say(:search)}/>
  <data_table.Table
    table={@table}
    label={say(:preferences)}
    empty={say(:no_ideas)}
    cards={false}
    class="preferences"
  >
    view cell(row, field) {
      match field {
        "length" => <LengthField talk={talk} idea={row.idea}/>
        "ruling" => <RulingBox talk={talk} idea={row.idea}/>
        else => <span class="idea">{row.idea}</span>
      }
    }
  </data_table.Table>
}

view LengthField(talk: Talk, idea: Str) {
  live pending = Server.recap_time.set_length.pending.map(call => call.args)
  live sent =
    presses.being_saved(@pending.last_where(it => it.id == talk.id and it.idea == idea)?.length)
  live length = @sent.value else talk.length_of(idea)

  <input
    inputmode="numeric"
    aria-label={say(:length_of(idea))}
    value="{@length}"
    on.change={Server.recap_time.set_length(talk.id, idea, typed_length(value))}
  />
}

view RulingBox(talk: Talk, idea: Str) {
  live pending = Server.recap_time.set_ruled_out.pending.map(call => call.args)
  live sent = presses.being_saved(
    @pending.last_where(it => it.id == talk.id and it.idea == idea)?.is_ruled_out
  )
  live is_ruled_out = @sent.value else talk.rules_out(idea)

  <input
    type="checkbox"
    aria-label={say(:rule_out_idea(idea))}
    checked={@is_ruled_out}
    on.change={Server.recap_time.set_ruled_out(talk.id, idea, checked)}
  />
}

table Say                         | text: Literal? {
  title                           | `Time for recaps`
  used(used: Int, available: Int) | `{used} of {available, plural, one {# minute} other {# minutes}} used`
  over(count: Int)                | `{count, plural, one {# minute} other {# minutes}} over`
  ruled_out(ideas: Text)          | `Ruled out of the suggestions: {ideas}`
  available                       | `Minutes available`
  preferences                     | `Lengths and rulings`
  search                          | `Find an idea`
  idea                            | `Idea`
  length                          | `Minutes`
  rule_out                        | `Rule out`
  no_ideas                        | `This talk assumes nothing, and no earlier one explains anything.`
  length_of(idea: Text)           | `Minutes for {idea}`
  rule_out_idea(idea: Text)       | `Rule out {idea}`
}

Say is translated
