// Gathers the saved rows into the one plan that the screens draw from.
import text_search
import time { Date }
import server/backend { Now, User }
import server/http
import ../share/plan { Member, Plan, Talk, Week }
import ./absences
import ./access { Insider }
import ./account
import ./calendar
import ./spellings
import ./state { State, database }

export query plan(user: User, request: http.Request, now: Now) -> Plan {
  reader = access.insider(user)
  member_ids = access.member_ids(reader)
  database.read(request, db => gather(db, reader, member_ids, calendar.today(now)))
}

fn gather(db: State, reader: Insider, member_ids: [Text], today: Date) -> Plan {
  talks = spellings.unify(access.talks(db, reader).map((id, saved) => shown(db, id, saved)))
  var members = List<Member>()
  var weeks = access.weeks(db, reader)
    .map((date, week) => Week { date, talk: talks.first_where(talk => talk.id == week.talk_id) })

  for id in member_ids {
    person = access.person(db, reader, id) else continue  // Their invitation was just withdrawn.
    members.push(Member { id, name: person.name })
    attendance = access.attendance(db, reader, id)
    for edit week in weeks {
      if absences.is_absent(attendance, person.joined, week.date) { week.away.push(id) }
    }
  }

  Plan {
    about: access.about(db, reader),
    today,
    my_id: reader.id,
    is_organizer: reader.is_organizer,
    members: members.sorted_by(member => text_search.fold(member.name)),
    weeks,
    unscheduled: talks.filter(talk => not db.has_week(talk.id)),
  }
}

fn shown(db: State, id: Str, saved: state.Talk) -> Talk {
  Talk {
    id,
    speaker: Member { id: saved.speaker_id, name: account.name_of(db, saved.speaker_id) },
    title: saved.title,
    summary: saved.summary,
    explains: saved.explains,
    assumes: saved.assumes,
    recaps: saved.recaps,
  }
}
