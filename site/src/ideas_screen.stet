// A map of the subject: each idea, and what each week's talk does with it.
import fields
import icons { Icon }
import messages
import extra/data_table { Column }
import ../../share/briefing { Need }
import ../../share/plan { Plan, Week }
import ../../src/overview
import ./layout { Shell }
import ./off_talks
import ./week_grid { OlderWeeksSwitch }

// `gaps` counts only the coming weeks'.
data IdeaRow { idea: Text, gaps: Int }

IdeaRow is fields.Fields

view IdeasScreen(edit older: Bool = false) at "/ideas" in Shell {
  live plan = await Server.overview.plan()
  live rows = idea_rows(@plan)
  live columns = [
    data_table.column("idea", say(:idea), width: 144, cell_class: "wrap"),
    data_table.column("gaps", say(:gaps), width: 96, searchable: false),
  ] + week_grid.week_columns(@plan, @older).map(column => marked_if_off(@plan, column))
  live table = data_table.table(@rows, row => row.idea, @columns, is_paged: false)

  <title>{say(:title)}</title>
  <main class="flow">
    <header>
      <hgroup><h1>{say(:title)}</h1><p>{say(:lead)}</p></hgroup>
      <OlderWeeksSwitch plan={@plan} is_on={edit @older}/>
    </header>
    <div class="row"><data_table.Search table={@table} label={say(:search)}/><Legend/></div>
    <data_table.Table
      table={@table}
      label={say(:title)}
      empty={say(:empty)}
      cards={false}
      class="pin-first week-grid even-weeks"
    >
      view cell(row, field) {
        if week_grid.week_of_column(@plan, field) is some(week) {
          <Mention plan={@plan} week={week} idea={row.idea}/>
        } else {
          {@table.cell_text(row, field)}
        }
      }
    </data_table.Table>
  </main>
}

fn marked_if_off(plan: Plan, column: Column) -> Column {
  if week_grid.week_of_column(plan, column.field) is some(week) and plan.is_off(week) {
    Column { ..column, label: say(:off_week(column.label)) }
  } else {
    column
  }
}

fn idea_rows(plan: Plan) -> List<IdeaRow> {
  var gaps = Map.of(plan.ideas(), idea => (idea, 0))
  for week in plan.coming_weeks() {
    for need in briefing.needs(plan, week) { gaps.get_or_insert(need.idea, 0) += need.gaps() }
  }

  gaps.map((idea, count) => IdeaRow { idea, gaps: count })
}

view Mention(plan: Plan, week: Week, idea: Str) {
  talk = week.talk else return

  if (week.explains(idea) or week.recaps(idea)) and plan.is_off(week) {
    <a class="mark off" href="/talks/{talk.id}" aria-label={say(:off)} data-tip={talk.title}>
      <Icon name={icons.ban}/>
    </a>
  } else if week.explains(idea) {
    <a
      class="mark explained"
      href="/talks/{talk.id}"
      aria-label={say(:explained)}
      data-tip={talk.title}
    >
      <Icon name={icons.presentation}/>
    </a>
  } else if week.recaps(idea) {
    <a
      class="mark recapped"
      href="/talks/{talk.id}"
      aria-label={say(:recapped)}
      data-tip={talk.title}
    >
      <Icon name={icons.rotate_ccw}/>
    </a>
  } else if week.assumes(idea) {
    reason = off_talks.flag_reason(plan, week, idea).map(it => " · {it}") else ""
    <Assumed
      need={briefing.need(plan, week, idea)}
      href="/talks/{talk.id}"
      data-tip="{talk.title}{reason}"
    />
  }
}

view Assumed(need: Need, ...a) {
  live count = need.unheard.size

  <a
    class="mark"
    class.missed={need.is_explained and @count > 0}
    class.flagged={not need.is_explained}
    aria-label={say(if need.is_explained { :missed_by(@count) } else { :flagged })}
    ...
  >
    if need.is_explained { "{@count}" } else { <Icon name={icons.flag}/> }
  </a>
}

view Legend() {
  <ul class="legend end">
    <li><span class="mark explained"><Icon name={icons.presentation}/></span>{say(:explained)}</li>
    <li><span class="mark recapped"><Icon name={icons.rotate_ccw}/></span>{say(:recapped)}</li>
    <li><span class="mark missed">"2"</span>{say(:missed_by(2))}</li>
    <li><span class="mark flagged"><Icon name={icons.flag}/></span>{say(:flagged)}</li>
    <li><span class="mark off"><Icon name={icons.ban}/></span>{say(:off)}</li>
  </ul>
}

table Say               | text: Literal? {
  title                 | `Ideas`
  lead                  | `Where each idea is explained and assumed. A gap is one listener who will meet it unprepared in a coming talk.`
  search                | `Find an idea`
  idea                  | `Idea`
  gaps                  | `Gaps`
  empty                 | `Ideas appear here as speakers list them in their talks.`
  explained             | `Explained`
  recapped              | `Recapped`
  missed_by(count: Int) | `Assumed, and missed by {count}`
  flagged               | `Assumed, but not explained yet`
  off                   | `Not heard, since the talk is off`
  off_week(date: Text)  | `{date} (off)`
}

Say is translated
