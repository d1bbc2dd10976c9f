// What a speaker does to their own talks.
import calls { Edit, Seen }
import server/backend { Tx, User }
import ../share/idea_names
import ../share/outline { IdeaList, IdeaName, Outline }
import ./access
import ./roles { Role }
import ./state { State, Talk }

// Gives a talk as its speaker wrote it, for them to edit.
export query outline_of(user: User, db: State, id: Text) -> Outline {
  as_outline(access.own_talk(db, user, id))
}

// Returns the new talk's id. It has no week until the organizer gives it one.
export mutation propose(user: User, edit db: State, edit tx: Tx, typed: Outline) -> Text {
  claim if succeeds {
    changes_only(old db, db, result) and (old db).talks.row(result) is none
  }

  claim if succeeds {
    db.talks.row(result) is some(talk)
      and as_outline(talk) == checked(typed)
      and talk.recaps.is_empty()
      and talk.minutes == 10
      and talk.preferences.is_empty()
  }

  claim if succeeds { db.waiting_talks_of(user.id) <= state.max_waiting_talks }

  speaker = access.insider(user)
  Outline { title, summary, explains, assumes } = checked(typed)
  id = tx.new_id()
  db.talks.insert(id, Talk { speaker_id: speaker.id, title, summary, explains, assumes })

  // Failing undoes the insert.
  if db.waiting_talks_of(speaker.id) > state.max_waiting_talks {
    fail calls.invalid("Too many of your talks are waiting for a week. Delete one first.")
  }

  id
}

export mutation revise(user: User, edit db: State, id: Text, change: Edit<Outline>) -> Outline {
  claim changes_only(old db, db, id)

  // It saves what was typed, and loses no recap unless that idea is now explained. The minutes,
  // lengths and rulings stay.
  claim if succeeds {
    (old db).talks.row(id) is some(was)
      and db.talks.row(id) is some(now)
      and as_outline(now) == checked(change.over(as_outline(was)))
      and now.recaps == was.recaps.filter(idea => not idea_names.is_among(idea, now.explains))
      and now.minutes == was.minutes
      and now.preferences == was.preferences
  }

  saved = access.own_talk(db, user, id)
  Outline { title, summary, explains, assumes } = checked(change.over(as_outline(saved)))

  // An idea that's now explained in full needs no recap.
  recaps = within_limit(saved.recaps.filter(idea => not idea_names.is_among(idea, explains)))
  revised = Talk { ..saved, title, summary, explains, assumes, recaps }
  db.talks.put(id, revised)
  as_outline(revised)
}

// This takes the new value and isn't a toggle, since the screen may be out of date.
export mutation set_recap(user: User, edit db: State, id: Text, idea: IdeaName, is_recapped: Bool) {
  claim changes_only(old db, db, id)

  // It adds or removes this one idea, and keeps the rest of the talk.
  claim if succeeds {
    (old db).talks.row(id) is some(was)
      and db.talks.row(id) is some(now)
      and now == Talk { ..was, recaps: now.recaps }
      and now.recaps
        == without(was.recaps, idea) + if is_recapped { [idea_names.tidy(idea)] } else { [] }
  }

  // Its speaker can always take a recap out, and add one if there's room and it isn't explained.
  claim if (old db).talks.row(id) is some(was)
      and was.speaker_id == user.id
      and user.role >= Role.member.rank() {
    succeeds
      == (not is_recapped
        or (idea_name(idea) returns name
          and not idea_names.is_among(name, was.explains)
          and without(was.recaps, idea).size < 40))
  }

  saved = access.own_talk(db, user, id)
  var recaps = saved.recaps.filter(other => idea_names.key(other) != idea_names.key(idea))
  prove recaps == without(saved.recaps, idea)  // The search is unsteady without this.
  if is_recapped {
    name = idea_name(idea)
    if idea_names.is_among(name, saved.explains) {
      fail calls.invalid("Your talk already explains that idea.")
    }

    recaps.push(name)
  }

  db.talks.put(id, Talk { ..saved, recaps: within_limit(recaps) })
}

spec fn without(ideas: [Text], idea: Str) -> [Text] {
  ideas.filter(other => idea_names.key(other) != idea_names.key(idea))
}

export mutation delete(user: User, edit db: State, id: Text, seen: Seen<Outline>) {
  claim changes_only(old db, db, id)
  claim if succeeds { db.talks.row(id) is none }

  seen.check_unchanged(as_outline(access.own_talk(db, user, id)))
  if db.has_week(id) {
    fail calls.invalid("This talk has a week. Ask the organizer to take it off the calendar first.")
  }

  db.talks.remove(id)
}

pub spec fn changes_only(before: State, after: State, id: Str) -> Bool {
  identical(after, State { ..before, talks: after.talks })
    and after.talks.differs_only_at(before.talks, id)
}

fn as_outline(talk: Talk) -> Outline {
  Outline {
    title: talk.title,
    summary: talk.summary,
    explains: talk.explains,
    assumes: talk.assumes,
  }
}

fn checked(typed: Outline) -> Outline {
  claim if succeeds {
    result
      == Outline { ..typed, explains: idea_list(typed.explains), assumes: idea_list(typed.assumes) }
  }

  (explains, assumes) = (idea_list(typed.explains), idea_list(typed.assumes))
  if assumes.first_where(idea => idea_names.is_among(idea, explains)) is some(idea) {
    fail calls.invalid(`A talk can't both explain and assume “{idea}”.`).with_value("idea", idea)
  }

  Outline { ..typed, explains, assumes }
}

fn idea_list(names: [Text]) -> IdeaList {
  within_limit(idea_names.distinct(names).filter_map(name => IdeaName.of(name)))
}

pub fn within_limit(names: [IdeaName]) -> IdeaList {
  claim succeeds == (names.size <= 40)
  claim if succeeds { result == names }

  IdeaList.of(names) else fail calls.invalid("List at most 40 ideas.")
}

// The type lets through a name that's only an accent.
pub fn idea_name(typed: Str) -> IdeaName {
  claim if succeeds { result == idea_names.tidy(typed) }

  if IdeaName.of(idea_names.tidy(typed)) is some(name) and not idea_names.key(name).is_empty() {
    return name
  }

  fail calls.invalid("Name each idea in up to 80 characters.")
}
