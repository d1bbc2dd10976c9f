// Gathers the saved rows into the one plan that the screens draw from.
import server/backend { User }
import ../share/plan { Member, Plan, Talk }
import ./access
import ./account
import ./state { State }

export query plan(user: User, db: State) -> Plan {
  reader = access.insider(user)
  Plan { unscheduled: access.talks(db, reader).map((id, saved) => shown(db, id, saved)) }
}

fn shown(db: State, id: Str, saved: state.Talk) -> Talk {
  Talk {
    id,
    speaker: Member { id: saved.speaker_id, name: account.name_of(db, saved.speaker_id) },
    title: saved.title,
    summary: saved.summary,
    explains: saved.explains,
    assumes: saved.assumes,
    recaps: saved.recaps,
  }
}
