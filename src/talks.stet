// What a speaker does to their own talks.
import server/backend { Tx, User }
import ../share/outline { Outline }
import ./state { State, Talk }

// Returns the new talk's id. It has no week until the organizer gives it one.
export mutation propose(user: User, edit db: State, edit tx: Tx, outline: Outline) -> Text {
  Outline { title, summary, explains, assumes } = outline
  id = tx.new_id()
  db.talks.insert(id, Talk { speaker_id: user.id, title, summary, explains, assumes })
  id
}
