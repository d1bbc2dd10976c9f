// Who is away when. Each member answers only for themselves.
import calls
import time { Date }
import server/backend { User }
import server/private_rows { Private }
import ./access
import ./roles { Role }
import ./state { Attendance, State }

// A past week can be corrected too, since people miss weeks that they meant to attend.
export mutation set_away(user: User, edit db: State, date: Date, is_away: Bool) {
  claim succeeds == (user.role >= Role.member.rank() and (old db).weeks.row(date) is not none)

  // It saves this one answer, and keeps all the others.
  claim if succeeds { access.answer(db, user.id, date) == is_away }
  claim every id: Text {
    every day: Date {
      (id == user.id and day == date)
        or access.answer(db, id, day) == access.answer(old db, id, day)
    }
  }

  claim identical(db, State { ..old db, attendance: db.attendance })

  member = access.insider(user)
  if not db.weeks.has(date) { fail calls.not_found("That week has been removed or moved.") }
  var attendance = access.attendance(db, member, member.id)
  attendance.is_away[date] = is_away
  db.attendance.put(member.id, Private(member.id, attendance))
}

pub fn is_absent(attendance: Attendance, first_day: Date, date: Date, is_speaker: Bool) -> Bool {
  // A member's own word always stands.
  claim if attendance.is_away.get(date) is some(answer) { result == answer }

  // Without it, they're taken to have missed just the weeks before they were let in, apart from
  // any in which they spoke.
  claim if not attendance.is_away.has(date) { result == (date < first_day and not is_speaker) }

  attendance.is_away.get(date) else (date < first_day and not is_speaker)
}
