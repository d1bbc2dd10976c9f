// What a speaker does to their own talks.
import server/backend { Tx, User }
import ../share/outline { Outline }
import ./access
import ./state { State, Talk }

// Returns the new talk's id. It has no week until the organizer gives it one.
export mutation propose(user: User, edit db: State, edit tx: Tx, outline: Outline) -> Text {
  speaker = access.insider(user)
  Outline { title, summary, explains, assumes } = outline
  id = tx.new_id()
  db.talks.insert(id, Talk { speaker_id: speaker.id, title, summary, explains, assumes })
  id
}
