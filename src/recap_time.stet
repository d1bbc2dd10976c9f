// What a speaker says about the time for their recaps, and how they take a suggestion. Each setter
// takes the new value of one thing, so that a screen that's out of date undoes nothing else.
import calls
import server/backend { User }
import ../share/idea_names
import ../share/minutes { Length, Minutes, usual_length }
import ../share/outline { IdeaList, IdeaName }
import ./access
import ./roles { Role }
import ./state { Preference, Preferences, State, Talk }
import ./talks { changes_only, idea_name, within_limit }

// This may leave the talk over its time, and drops no recap.
export mutation set_minutes(user: User, edit db: State, id: Text, minutes: Minutes) {
  claim changes_only(old db, db, id)
  claim succeeds == is_speaker(old db, user, id)
  claim if succeeds {
    (old db).talks.row(id) is some(was) and db.talks.row(id) == Talk { ..was, minutes }
  }

  db.talks.put(id, Talk { ..access.own_talk(db, user, id), minutes })
}

export mutation set_length(user: User, edit db: State, id: Text, idea: IdeaName, length: Length) {
  claim changes_only(old db, db, id)
  claim if succeeds {
    (old db).talks.row(id) is some(was)
      and db.talks.row(id) is some(now)
      and changes_one_idea(was, now, idea_name(idea), length, was.rules_out(idea_name(idea)))
  }

  (saved, name) = (access.own_talk(db, user, id), idea_name(idea))
  wanted = Preference { idea: name, length, is_ruled_out: saved.rules_out(name) }
  db.talks.put(id, with_preference(saved, wanted))
}

export mutation set_ruled_out(
  user: User,
  edit db: State,
  id: Text,
  idea: IdeaName,
  is_ruled_out: Bool,
) {
  claim changes_only(old db, db, id)
  claim if succeeds {
    (old db).talks.row(id) is some(was)
      and db.talks.row(id) is some(now)
      and changes_one_idea(was, now, idea_name(idea), was.length_of(idea_name(idea)), is_ruled_out)
  }

  (saved, name) = (access.own_talk(db, user, id), idea_name(idea))
  wanted = Preference { idea: name, length: saved.length_of(name), is_ruled_out }
  db.talks.put(id, with_preference(saved, wanted))
}

// `shown` is the suggestion that was on the speaker's screen, which may not be today's. It's added
// whole or not at all.
export mutation take_suggestion(user: User, edit db: State, id: Text, shown: IdeaList) {
  claim changes_only(old db, db, id)
  claim if fails { identical(db, old db) }
  claim if succeeds {
    (old db).talks.row(id) is some(was)
      and db.talks.row(id) is some(now)
      and now == Talk { ..was, recaps: now.recaps }
      and is_joined(now.recaps, was.recaps, shown.map(idea_names.tidy))
  }

  claim if succeeds {
    (old db).talks.row(id) is some(was)
      and every idea in shown { is_wanted(was, idea_names.tidy(idea)) }
  }

  // It never takes a talk over its time.
  claim if succeeds {
    db.talks.row(id) is some(now) and now.minutes_for(now.recaps) <= now.minutes
  }

  saved = access.own_talk(db, user, id)
  names = shown.map(idea_name)
  prove names == shown.map(idea_names.tidy)
  for name in names { check_wanted(saved, name) }
  recaps = joined(saved.recaps, names)
  prove every name in recaps { saved.recaps.has(name) or names.has(name) }
  prove every name in recaps {
    saved.recaps.has(name) or not saved.explains.map(idea_names.key).has(idea_names.key(name))
  }

  over = saved.minutes_for(recaps) - saved.minutes
  if over > 0 {
    fail calls.invalid(`Nothing was added, since your talk would be {over} min over its time.`)
      .with_value("over", "{over}")
  }

  db.talks.put(id, Talk { ..saved, recaps: within_limit(recaps) })
}

fn check_wanted(talk: Talk, idea: Str) {
  claim succeeds == is_wanted(talk, idea)

  if idea_names.is_among(idea, talk.explains) {
    fail calls.invalid(`Nothing was added, since your talk now explains “{idea}”.`)
      .with_value("idea", idea)
  }

  if talk.rules_out(idea) {
    fail calls.invalid(`Nothing was added, since you've ruled out “{idea}”.`)
      .with_value("idea", idea)
  }
}

spec fn is_wanted(talk: Talk, idea: Str) -> Bool {
  not talk.explains.map(idea_names.key).has(idea_names.key(idea)) and not talk.rules_out(idea)
}

fn joined(had: [IdeaName], added: [IdeaName]) -> List<IdeaName> {
  claim is_joined(result, had, added)

  var all: List<IdeaName> = had
  for at, name in added {
    invariant is_joined(all, had, added[..at])

    if not idea_names.is_among(name, all) { all.push(name) }
  }

  all
}

// `all` has what there was, and then each added idea that it lacked, just once.
spec fn is_joined(all: [Text], had: [Text], added: [Text]) -> Bool {
  all.starts_with(had)
    and (every name in added {
      any other in all { idea_names.key(other) == idea_names.key(name) }
    })
    and every j in had.size..all.size {
      added.has(all[j]) and every i in 0..j { idea_names.key(all[i]) != idea_names.key(all[j]) }
    }
}

// An idea that's back to the usual isn't kept, which makes room for another.
fn with_preference(talk: Talk, wanted: Preference) -> Talk {
  claim if succeeds {
    changes_one_idea(talk, result, wanted.idea, wanted.length, wanted.is_ruled_out)
  }

  key = idea_names.key(wanted.idea)
  var kept = talk.preferences.filter(it => idea_names.key(it.idea) != key)
  if wanted.length != usual_length or wanted.is_ruled_out { kept.push(wanted) }
  preferences = Preferences.of(kept)
    else fail calls.invalid("A talk keeps lengths and rulings for at most 100 ideas.")
  Talk { ..talk, preferences }
}

// The idea now has this length and this ruling. Every other keeps its own, and the rest of the talk
// is as it was.
spec fn changes_one_idea(was: Talk, now: Talk, idea: Str, length: Int, is_ruled_out: Bool) -> Bool {
  now == Talk { ..was, preferences: now.preferences }
    and now.length_of(idea) == length
    and now.rules_out(idea) == is_ruled_out
    and for_others(now, idea) == for_others(was, idea)
}

spec fn for_others(talk: Talk, idea: Str) -> [Preference] {
  talk.preferences.filter(it => idea_names.key(it.idea) != idea_names.key(idea))
}

spec fn is_speaker(db: State, user: User, id: Str) -> Bool {
  user.role >= Role.member.rank() and db.talks.row(id)?.speaker_id == user.id
}
