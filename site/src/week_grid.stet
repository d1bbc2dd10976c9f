// What the two tables with a column for each week have in common.
import messages
import extra/data_table { Column }
import ../../share/plan { Plan, Week }
import ./parts { short_date }

// A long term would otherwise open on weeks that nobody is planning for any more.
const recent_weeks = 4

pub fn has_older_weeks(plan: Plan) -> Bool { plan.past_weeks().size > recent_weeks }

pub fn week_columns(plan: Plan, shows_older: Bool) -> List<Column> {
  first = if shows_older { 0 } else { max(0, plan.past_weeks().size - recent_weeks) }
  plan.weeks[first..].map(
    week => data_table.column(
      "{week.date}",
      short_date(week.date),
      width: 76,
      cell_class: if week.date < plan.today { "past" } else { none },
      has_data: false,
    )
  )
}

pub fn week_of_column(plan: Plan, field: Str) -> Week? {
  plan.weeks.first_where(week => "{week.date}" == field)
}

pub view OlderWeeksSwitch(plan: Plan, edit is_on: Bool) {
  if has_older_weeks(plan) {
    <label><input type="checkbox" role="switch" checked={edit @is_on}/>{say(:older)}</label>
  }
}

table Say | text: Literal? {
  older   | `Show older weeks`
}

Say is translated
