// What a speaker does to their own talks.
import calls { Edit, Seen }
import server/backend { Tx, User }
import ../share/idea_names
import ../share/outline { IdeaList, IdeaName, Outline }
import ./access
import ./state { State, Talk }

// Gives a talk as its speaker wrote it, for them to edit.
export query outline_of(user: User, db: State, id: Text) -> Outline {
  as_outline(access.own_talk(db, user, id))
}

// Returns the new talk's id. It has no week until the organizer gives it one.
export mutation propose(user: User, edit db: State, edit tx: Tx, typed: Outline) -> Text {
  speaker = access.insider(user)
  Outline { title, summary, explains, assumes } = checked(typed)
  id = tx.new_id()
  db.talks.insert(id, Talk { speaker_id: speaker.id, title, summary, explains, assumes })
  id
}

export mutation revise(user: User, edit db: State, id: Text, change: Edit<Outline>) -> Outline {
  saved = access.own_talk(db, user, id)
  Outline { title, summary, explains, assumes } = checked(change.over(as_outline(saved)))

  // An idea that's now explained in full needs no recap.
  recaps = within_limit(saved.recaps.filter(idea => not idea_names.is_among(idea, explains)))
  revised = Talk { ..saved, title, summary, explains, assumes, recaps }
  db.talks.put(id, revised)
  as_outline(revised)
}

// This takes the new value and isn't a toggle, since the screen may be out of date.
export mutation set_recap(user: User, edit db: State, id: Text, idea: IdeaName, is_recapped: Bool) {
  saved = access.own_talk(db, user, id)
  var recaps = saved.recaps.filter(other => idea_names.key(other) != idea_names.key(idea))
  if is_recapped {
    name = idea_name(idea)
    if idea_names.is_among(name, saved.explains) {
      fail calls.invalid("Your talk already explains that idea.")
    }

    recaps.push(name)
  }

  db.talks.put(id, Talk { ..saved, recaps: within_limit(recaps) })
}

export mutation delete(user: User, edit db: State, id: Text, seen: Seen<Outline>) {
  seen.check_unchanged(as_outline(access.own_talk(db, user, id)))
  if db.has_week(id) {
    fail calls.invalid("This talk has a week. Ask the organizer to take it off the calendar first.")
  }

  db.talks.remove(id)
}

fn as_outline(talk: Talk) -> Outline {
  Outline {
    title: talk.title,
    summary: talk.summary,
    explains: talk.explains,
    assumes: talk.assumes,
  }
}

fn checked(typed: Outline) -> Outline {
  (explains, assumes) = (idea_list(typed.explains), idea_list(typed.assumes))
  if assumes.first_where(idea => idea_names.is_among(idea, explains)) is some(idea) {
    fail calls.invalid(`A talk can't both explain and assume “{idea}”.`).with_value("idea", idea)
  }

  Outline { ..typed, explains, assumes }
}

fn idea_list(names: [Text]) -> IdeaList {
  within_limit(idea_names.distinct(names).filter_map(name => IdeaName.of(name)))
}

fn within_limit(names: [IdeaName]) -> IdeaList {
  IdeaList.of(names) else fail calls.invalid("List at most 40 ideas.")
}

// The type lets through a name that's only an accent.
fn idea_name(typed: Str) -> IdeaName {
  if IdeaName.of(idea_names.tidy(typed)) is some(name) and not idea_names.key(name).is_empty() {
    return name
  }

  fail calls.invalid("Name each idea in up to 80 characters.")
}
