// Who may see and do what. Queries and mutations get their rows from these functions, and don't
// test the user themselves.
import calls
import time { Date }
import server/backend { User }
import server/members
import server/private_rows
import ../share/about { About }
import ./roles { Role }
import ./state { Attendance, Person, State, Talk, Week, database }

// A user who has been let in. Only this module can make one, so an export can't skip the check.
pub check Insider { pub readonly id: Text, pub readonly is_organizer: Bool }

pub fn insider(user: User) -> Insider {
  claim succeeds == (user.role >= Role.member.rank())
  claim if succeeds {
    result.id == user.id and result.is_organizer == (user.role >= Role.organizer.rank())
  }

  if user.role < Role.member.rank() { fail calls.forbidden("The organizer hasn't let you in yet.") }

  Insider { id: user.id, is_organizer: user.role >= Role.organizer.rank() }
}

pub fn check_organizer(user: User) {
  claim succeeds == (user.role >= Role.organizer.rank())

  if user.role < Role.organizer.rank() { fail calls.forbidden("Only an organizer can do that.") }
}

// Every member may read the whole plan.
pub fn about(db: State, _reader: Insider) -> About {
  About { name: db.seminar.name, meets: db.seminar.meets }
}

pub fn talks(db: State, _reader: Insider) -> List<(Text, Talk)> { db.talks.all().to_list() }
pub fn weeks(db: State, _reader: Insider) -> List<(Date, Week)> { db.weeks.all().to_list() }

// The ids of those who have been let in and haven't left. Their email addresses stay behind.
pub fn member_ids(_reader: Insider) -> List<Text> { ids_let_in(database.members().list().items) }

fn ids_let_in(accounts: [members.Member]) -> List<Text> {
  claim every id: Text {
    result.has(id) == any it in accounts {
      it.id == id and it.role >= Role.member.rank() and not it.disabled
    }
  }

  accounts
    .filter(account => account.role >= Role.member.rank() and not account.disabled)
    .map(account => account.id)
}

pub fn person(db: State, _reader: Insider, id: Str) -> Person? { db.people.get(id) }

// Whether a member has said that they're away on a date, if they've said anything.
pub spec fn answer(db: State, member_id: Str, date: Date) -> Bool? {
  db.attendance.row(member_id)?.read(private_rows.read_as(member_id))?.is_away.get(date)
}

// Every member may see who is away, and nobody else may.
pub fn attendance(db: State, _reader: Insider, member_id: Str) -> Attendance {
  claim every date: Date { result.is_away.get(date) == answer(db, member_id, date) }

  stored = db.attendance.get(member_id) else return Attendance {}
  stored.read(private_rows.read_as(member_id)) else panic("a row is saved under its owner's id")
}

// Only its speaker may change a talk. The rules would all hold if everyone were refused, so this
// claims exactly who gets it.
pub fn own_talk(db: State, user: User, id: Str) -> Talk {
  claim succeeds == (user.role >= Role.member.rank() and db.talks.row(id)?.speaker_id == user.id)

  speaker = insider(user)
  talk = db.talks.get(id) else fail calls.not_found("That talk has been deleted.")
  if talk.speaker_id != speaker.id { fail calls.forbidden("Only its speaker can change a talk.") }
  talk
}
