// Gathers the saved rows into the one plan that the screens draw from.
import text_search
import time { Date }
import server/backend { Now, User }
import server/http
import server/saved_state
import ../share/idea_names
import ../share/plan { Member, Plan, Preference, Talk, Week }
import ./absences
import ./access { Insider }
import ./account
import ./calendar
import ./roles { Role }
import ./spellings
import ./state { Attendance, State, database }

export query plan(user: User, request: http.Request, now: Now) -> Plan {
  // Someone who is waiting is refused before anything is read.
  claim if user.role < Role.member.rank() {
    fails and access.member_ids never called and saved_state.Database.read never called
  }

  reader = access.insider(user)
  member_ids = access.member_ids(reader)
  database.read(request, db => gather(db, reader, member_ids, calendar.today(now)))
}

fn gather(db: State, reader: Insider, member_ids: [Text], today: Date) -> Plan {
  claim result.today == today
    and result.my_id == reader.id
    and result.is_organizer == reader.is_organizer

  // Each member is counted once, and nobody else is.
  claim is_permutation(result.members, member_ids.filter_map(id => saved_member(db, id)))

  // It has just the saved weeks, each with its own talk, and with just those away who are.
  claim result.is_in_order()
  claim result.weeks.map(it => it.date) == db.weeks.entries().map(it => it.0)
  claim every week in result.weeks { has_its_talk(db, week) }
  claim every week in result.weeks {
    every id: Text {
      week.away.has(id)
        == (member_ids.has(id) and is_away(db, id, week.date, week.talk?.speaker.id == id))
    }
  }

  claim every week in result.weeks {
    week.was_missed_by_speaker == speaker_missed(db, week, today)
  }

  // Nobody is said to miss their own talk, unless they said so themselves.
  claim every week in result.weeks {
    if week.talk is some(talk) and (week.away.has(talk.speaker.id) or week.was_missed_by_speaker) {
      access.answer(db, talk.speaker.id, week.date) == true
    }
  }

  // A talk is off just if its speaker has said that they're away that week, whether or not they're
  // still a member, or if its week is coming and they aren't one.
  claim every week in result.weeks {
    result.is_off(week)
      == (week.talk is some(talk)
        and (access.answer(db, talk.speaker.id, week.date) == true
          or (week.date >= today and not is_member(db, member_ids, talk.speaker.id))))
  }

  // The talks that wait are just those that have no week.
  claim result.unscheduled.map(it => it.id)
    == db.talks.entries().map(it => it.0).filter(id => not db.has_week(id))

  // Each talk lists the ideas that its speaker typed, and each idea has one spelling.
  claim every talk in result.talks() { is_as_saved(db, talk) }
  claim every a in result.talks() {
    every b in result.talks() { spellings.spell_alike(a, b) }
  }

  // No idea is counted twice, whatever was saved.
  claim every talk in result.talks() { has_no_repeats(talk) }

  talks = all_talks(db, reader)
  attendees = all_attendees(db, reader, member_ids)
  weeks = access.weeks(db, reader).map(((date, week)) => {
    shown_week(db, reader, attendees, today, date, talks.first_where(it => it.id == week.talk_id))
  })

  gathered = Plan {
    about: access.about(db, reader),
    today,
    my_id: reader.id,
    is_organizer: reader.is_organizer,
    members: attendees.map(it => it.member).sorted_by(member => text_search.fold(member.name)),
    weeks,
    unscheduled: talks.filter(talk => not db.has_week(talk.id)),
  }

  // The plan has no other talks, so what `all_talks` claims holds for each of its own. The prover
  // finds that by itself for most of those claims, but is slow to for the one about repeats.
  prove every talk in gathered.talks() { talks.has(talk) }
  prove every talk in talks { has_no_repeats(talk) }
  prove every talk in gathered.talks() { has_no_repeats(talk) }
  gathered
}

spec fn saved_member(db: State, id: Text) -> Member? {
  db.people.row(id).map(person => Member { id, name: person.name })
}

spec fn is_member(db: State, member_ids: [Text], id: Text) -> Bool {
  member_ids.has(id) and db.people.row(id) is not none
}

// A member's own word stands. Without it, they missed just the others' talks before they were let
// in.
spec fn is_away(db: State, id: Text, date: Date, is_speaker: Bool) -> Bool {
  db.people.row(id) is some(person)
    and (access.answer(db, id, date)
      else (date < (person.let_in else person.joined) and not is_speaker))
}

spec fn speaker_missed(db: State, week: Week, today: Date) -> Bool {
  week.date < today
    and week.talk is some(talk)
    and access.answer(db, talk.speaker.id, week.date) == true
}

spec fn has_its_talk(db: State, week: Week) -> Bool {
  talk_id = db.weeks.row(week.date)?.talk_id
  week.talk?.id == if talk_id is some(id) and db.talks.row(id) is not none { talk_id } else { none }
}

spec fn is_as_saved(db: State, talk: Talk) -> Bool {
  db.talks.row(talk.id) is some(saved)
    and talk.speaker.id == saved.speaker_id
    and talk.title == saved.title
    and talk.summary == saved.summary
    and spellings.are_same_ideas(talk.explains, idea_names.each_once(saved.explains))
    and spellings.are_same_ideas(talk.assumes, idea_names.each_once(saved.assumes))
    and spellings.are_same_ideas(talk.recaps, idea_names.each_once(saved.recaps))
    and talk.minutes == saved.minutes
    and spellings.are_same_preferences(talk.preferences, saved.preferences.map(shown_preference))
}

spec fn has_no_repeats(talk: Talk) -> Bool {
  idea_names.are_distinct(talk.explains)
    and idea_names.are_distinct(talk.assumes)
    and idea_names.are_distinct(talk.recaps)
}

data Attendee { member: Member, first_day: Date, attendance: Attendance }

spec fn has_saved_absences(db: State, it: Attendee) -> Bool {
  db.people.row(it.member.id) is some(person)
    and it.first_day == (person.let_in else person.joined)
    and every date: Date {
      it.attendance.is_away.get(date) == access.answer(db, it.member.id, date)
    }
}

fn all_attendees(db: State, reader: Insider, member_ids: [Text]) -> List<Attendee> {
  claim result.map(it => it.member) == member_ids.filter_map(id => saved_member(db, id))
  claim every id: Text {
    is_member(db, member_ids, id) == any it in result { it.member.id == id }
  }

  claim every it in result { has_saved_absences(db, it) }

  attendees = member_ids.filter_map(id => attendee(db, reader, id))

  // This proves the first claim by induction, one id at a time.
  prove every n in 0..=member_ids.size {
    member_ids[..n].filter_map(id => attendee(db, reader, id)).map(it => it.member)
      == member_ids[..n].filter_map(id => saved_member(db, id))
  }

  attendees
}

// This is none if their invitation was just withdrawn.
fn attendee(db: State, reader: Insider, id: Text) -> Attendee? {
  claim result?.member == saved_member(db, id)
  claim if result is some(it) { has_saved_absences(db, it) }

  person = try access.person(db, reader, id)
  attendance = access.attendance(db, reader, id)
  Attendee { member: Member { id, name: person.name }, first_day: person.first_day(), attendance }
}

fn shown_week(
  db: State,
  reader: Insider,
  attendees: [Attendee],
  today: Date,
  date: Date,
  take talk: Talk?,
) -> Week {
  proved require every it in attendees { has_saved_absences(db, it) }

  claim result.date == date and result.talk == old talk
  claim result.was_missed_by_speaker == speaker_missed(db, result, today)
  claim every id: Text {
    result.away.has(id)
      == (is_away(db, id, date, result.talk?.speaker.id == id)
        and any it in attendees { it.member.id == id })
  }

  away = away_on(attendees, date, talk?.speaker.id)
  was_missed_by_speaker = date < today
    and talk is some(it)
    and access.attendance(db, reader, it.speaker.id).is_away.get(date) == true
  Week { date, talk, away, was_missed_by_speaker }
}

fn away_on(attendees: [Attendee], date: Date, speaker_id: Text?) -> List<Text> {
  claim every id: Text {
    result.has(id) == any it in attendees {
      it.member.id == id and absences.is_absent(it.attendance, it.first_day, date, speaker_id == id)
    }
  }

  attendees
    .filter(it => absences.is_absent(it.attendance, it.first_day, date, speaker_id == it.member.id))
    .map(it => it.member.id)
}

fn all_talks(db: State, reader: Insider) -> List<Talk> {
  claim result.map(it => it.id) == db.talks.entries().map(it => it.0)
  claim every id: Text {
    db.talks.row(id) is none or any talk in result { talk.id == id }
  }

  claim every talk in result { is_as_saved(db, talk) and has_no_repeats(talk) }
  claim every a in result {
    every b in result { spellings.spell_alike(a, b) }
  }

  spellings.unify(access.talks(db, reader).map(((id, saved)) => shown(db, id, saved)))
}

// Repeats are dropped as a talk is saved, but two names may have become one idea since.
fn shown(db: State, id: Str, saved: state.Talk) -> Talk {
  Talk {
    id,
    speaker: Member { id: saved.speaker_id, name: account.name_of(db, saved.speaker_id) },
    title: saved.title,
    summary: saved.summary,
    explains: idea_names.each_once(saved.explains),
    assumes: idea_names.each_once(saved.assumes),
    recaps: idea_names.each_once(saved.recaps),
    minutes: saved.minutes,
    preferences: saved.preferences.map(shown_preference),
  }
}

fn shown_preference(saved: state.Preference) -> Preference {
  Preference { idea: saved.idea, length: saved.length, is_ruled_out: saved.is_ruled_out }
}
