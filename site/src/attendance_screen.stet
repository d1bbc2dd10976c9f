// Who misses which week. A member can only change their own row.
import fields
import messages
import extra/data_table
import ../../share/plan { Plan, Week }
import ../../src/overview
import ./away_box { AwayBox }
import ./layout { Shell }
import ./presses { Steady }
import ./week_grid { OlderWeeksSwitch }

data MemberRow { id: Text, name: Text, weeks_away: Int }

MemberRow is fields.Fields

view AttendanceScreen(edit older: Bool = false) at "/attendance" in Shell {
  live latest = await Server.overview.plan()

  <Steady latest={@latest}>
    view draw(plan) {
      <AttendancePage plan={plan} older={edit @older}/>
    }
  </Steady>
}

view AttendancePage(plan: Plan, edit older: Bool) {
  live columns = [
    data_table.column("name", say(:member), width: 144, cell_class: "wrap"),
    data_table.column("weeks_away", say(:weeks_away), width: 108),
  ] + week_grid.week_columns(plan, @older)
  live table = data_table.table(member_rows(plan), row => row.id, @columns, is_paged: false)

  <title>{say(:title)}</title>
  <main class="flow">
    <header>
      <hgroup><h1>{say(:title)}</h1><p>{say(:lead)}</p></hgroup>
      <OlderWeeksSwitch plan={plan} is_on={edit @older}/>
    </header>
    <data_table.Table table={@table} label={say(:title)} cards={false} class="pin-first week-grid">
      view cell(row, field) {
        if week_grid.week_of_column(plan, field) is some(week) {
          <Presence week={week} member_id={row.id} my_id={plan.my_id}/>
        } else {
          <span class.me={row.id == plan.my_id}>{@table.cell_text(row, field)}</span>
        }
      }
    </data_table.Table>
    <p class="muted">{say(:newcomers)}</p>
  </main>
}

// The reader's own row comes first.
fn member_rows(plan: Plan) -> List<MemberRow> {
  plan.members.sorted_by(member => member.id != plan.my_id).map(member => MemberRow {
    id: member.id,
    name: member.name,
    weeks_away: plan.weeks.count(week => week.away.has(member.id)),
  })
}

view Presence(week: Week, member_id: Str, my_id: Str) {
  live is_away = week.away.has(member_id)

  <span class="presence">
    if member_id == my_id {
      <AwayBox week={week} my_id={my_id}/>
    } else if @is_away {
      <span class="badge warning">{say(:away)}</span>
    }
    if week.talk is some(talk) and talk.speaker.id == member_id {
      <a
        class="badge"
        class.primary={not @is_away}
        class.danger={@is_away}
        href="/talks/{talk.id}"
        data-tip={talk.title}
      >
        {say(:speaks)}
      </a>
    }
  </span>
}

table Say    | text: Literal? {
  title      | `Attendance`
  lead       | `Tick the weeks that you’re away. If you missed one that you meant to attend, tick that too.`
  member     | `Member`
  weeks_away | `Absences`
  away       | `Away`
  speaks     | `Speaks`
  newcomers  | `The weeks before someone was first let in or invited count as missed, unless they spoke then or untick them.`
}

Say is translated
