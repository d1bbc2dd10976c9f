// A map of the subject: each idea, and what each week's talk does with it.
import fields
import icons { Icon }
import messages
import extra/data_table { Column }
import ../../share/briefing
import ../../share/marks { Mark }
import ../../share/plan { Plan, Week }
import ../../src/overview
import ./layout { Shell }
import ./off_talks
import ./presses { Steady }
import ./week_grid { OlderWeeksSwitch }

// `gaps` counts only the coming weeks'.
data IdeaRow { idea: Text, gaps: Int }

IdeaRow is fields.Fields

view IdeasScreen(edit older: Bool = false) at "/ideas" in Shell {
  live latest = await Server.overview.plan()

  <Steady latest={@latest}>
    view draw(plan) {
      <IdeasPage plan={plan} older={edit @older}/>
    }
  </Steady>
}

view IdeasPage(plan: Plan, edit older: Bool) {
  live rows = idea_rows(plan)
  live columns = [
    data_table.column("idea", say(:idea), width: 144, cell_class: "wrap"),
    data_table.column("gaps", say(:gaps), width: 96, searchable: false),
  ] + week_grid.week_columns(plan, @older).map(column => marked_if_off(plan, column))
  live table = data_table.table(@rows, row => row.idea, @columns, is_paged: false)

  <title>{say(:title)}</title>
  <main class="flow">
    <header>
      <hgroup><h1>{say(:title)}</h1><p>{say(:lead)}</p></hgroup>
      <OlderWeeksSwitch plan={plan} is_on={edit @older}/>
    </header>
    <div class="row"><data_table.Search table={@table} label={say(:search)}/><Legend/></div>
    <data_table.Table
      table={@table}
      label={say(:title)}
      empty={say(:empty)}
      cards={false}
      class="pin-first week-grid even-weeks"
    >
      view cell(row, field) {
        if week_grid.week_of_column(plan, field) is some(week) {
          <Mention plan={plan} week={week} idea={row.idea}/>
        } else {
          {@table.cell_text(row, field)}
        }
      }
    </data_table.Table>
  </main>
}

fn marked_if_off(plan: Plan, column: Column) -> Column {
  if week_grid.week_of_column(plan, column.field) is some(week) and plan.is_off(week) {
    Column { ..column, label: say(:off_week(column.label)) }
  } else {
    column
  }
}

fn idea_rows(plan: Plan) -> List<IdeaRow> {
  var gaps = Map.of(plan.ideas(), idea => (idea, 0))
  for week in plan.coming_weeks() {
    for need in briefing.needs(plan, week) { gaps.get_or_insert(need.idea, 0) += need.gaps() }
  }

  gaps.map((idea, count) => IdeaRow { idea, gaps: count })
}

view Mention(plan: Plan, week: Week, idea: Str) {
  talk = week.talk else return

  for place, mark in marks.marks(plan, week, idea) key place {
    reason = if mark is :flagged { off_talks.flag_reason(plan, week, idea) } else { none }
    <a
      class={class_of(mark)}
      href="/talks/{talk.id}"
      aria-label={label_of(mark)}
      data-tip="{talk.title}{reason.map(it => " · {it}") else ""}"
    >
      <Symbol mark={mark}/>
    </a>
  }
}

const legend: [Mark] = [:explained, :recapped, :missed_by(2), :flagged, :off]

view Legend() {
  <ul class="legend end">
    for place, mark in legend key place {
      <li><span class={class_of(mark)}><Symbol mark={mark}/></span>{label_of(mark)}</li>
    }
  </ul>
}

view Symbol(mark: Mark) {
  match mark {
    :flagged => <Icon name={icons.flag}/>
    :missed_by(count) => "{count}"
    :explained => <Icon name={icons.presentation}/>
    :recapped => <Icon name={icons.rotate_ccw}/>
    :off => <Icon name={icons.ban}/>
  }
}

fn class_of(mark: Mark) -> Literal {
  match mark {
    :flagged => "mark flagged"
    :missed_by(0) => "mark"
    :missed_by(_) => "mark missed"
    :explained => "mark explained"
    :recapped => "mark recapped"
    :off => "mark off"
  }
}

fn label_of(mark: Mark) -> Text {
  match mark {
    :flagged => say(:flagged)
    :missed_by(count) => say(:missed_by(count))
    :explained => say(:explained)
    :recapped => say(:recapped)
    :off => say(:off)
  }
}

table Say               | text: Literal? {
  title                 | `Ideas`
  lead                  | `Where each idea is explained and assumed. A gap is one listener who will meet it unprepared in a coming talk.`
  search                | `Find an idea`
  idea                  | `Idea`
  gaps                  | `Gaps`
  empty                 | `Ideas appear here as speakers list them in their talks.`
  explained             | `Explained`
  recapped              | `Recapped`
  missed_by(count: Int) | `Assumed, and missed by {count}`
  flagged               | `Assumed, but not explained yet`
  off                   | `Not heard, since the talk is off`
  off_week(date: Text)  | `{date} (off)`
}

Say is translated
