// Gathers the saved rows into the one plan that the screens draw from.
import server/backend { Now, User }
import ../share/plan { Member, Plan, Talk, Week }
import ./access
import ./account
import ./calendar
import ./state { State }

export query plan(user: User, db: State, now: Now) -> Plan {
  reader = access.insider(user)
  talks = access.talks(db, reader).map((id, saved) => shown(db, id, saved))
  weeks = access.weeks(db, reader)
    .map((date, week) => Week { date, talk: talks.first_where(talk => talk.id == week.talk_id) })

  Plan {
    today: calendar.today(now),
    weeks,
    unscheduled: talks.filter(talk => not db.has_week(talk.id)),
  }
}

fn shown(db: State, id: Str, saved: state.Talk) -> Talk {
  Talk {
    id,
    speaker: Member { id: saved.speaker_id, name: account.name_of(db, saved.speaker_id) },
    title: saved.title,
    summary: saved.summary,
    explains: saved.explains,
    assumes: saved.assumes,
    recaps: saved.recaps,
  }
}
