// The box with which a member says that they're away in one week.
import messages
import ../../share/plan { Week }
import ../../src/absences
import ./parts { short_date }
import ./presses

// The tick shows at once, and goes back if it can't be saved.
pub view AwayBox(week: Week, my_id: Str) {
  live sent = presses.being_saved(Server.absences.set_away.pending_for(week.date)?.is_away)
  live is_away = @sent.value else week.away.has(my_id)

  <input
    type="checkbox"
    aria-label={say(:away_on(short_date(week.date)))}
    checked={@is_away}
    on.change={Server.absences.set_away(week.date, checked)}
  />
}

table Say             | text: Literal? {
  away_on(date: Text) | `Away on {date}`
}

Say is translated
