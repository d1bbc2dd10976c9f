// The organizer's calendar: which weeks the seminar meets, and which talk each of them has.
import calls { Seen }
import time { Date }
import server/backend { Now, User }
import ../share/plan { Slot }
import ./access
import ./calendar
import ./roles { Role }
import ./state { State, Week }

pub type WeekCount = Int where 1 <= it <= 52, "Add from 1 to 52 weeks at a time."

// Two limits catch a mistyped year. They share a message, but they differ: weeks are added from a
// date up to 732 days before or after today, and one is moved up to 24 months ahead, which is a day
// or two less.
const max_days_to_add = 2 * 366
const max_months_to_move = 24

fn too_far(field: Literal) -> calls.CallError {
  calls.invalid("Choose a date within two years of today.", field: field)
}

// Adds `count` weeks, seven days apart. One that's there already keeps its talk.
export mutation add_weeks(user: User, edit db: State, now: Now, first: Date, count: WeekCount) {
  claim every day: Date {
    db.weeks.row(day) == (old db).weeks.row(day)
      or ((old db).weeks.row(day) is none and db.weeks.row(day) == Week {})
  }

  access.check_organizer(user)
  if (first.day_number() - calendar.today(now).day_number()).abs() > max_days_to_add {
    fail too_far("first")
  }

  for number in 0..count {
    invariant every day: Date {
      db.weeks.row(day) == (old db).weeks.row(day)
        or ((old db).weeks.row(day) is none and db.weeks.row(day) == Week {})
    }

    date = first.plus_days(7 * number) else panic("that's within three years of today")
    if not db.weeks.has(date) { db.weeks.insert(date, Week {}) }
  }
}

// The week's talk goes back to wait for another, and what members said about that date is kept.
export mutation remove_week(user: User, edit db: State, seen: Seen<Slot>) {
  claim db.weeks.differs_only_at((old db).weeks, seen.value.date)
  claim if succeeds { db.weeks.row(seen.value.date) is none }

  access.check_organizer(user)
  seen.check_unchanged(slot_on(db, seen.value.date))
  db.weeks.remove(seen.value.date)
}

// Puts a coming week on another day, with its talk. What members said about either date stays with
// that date, since only they can say whether they're away.
export mutation change_date(user: User, edit db: State, now: Now, seen: Seen<Slot>, date: Date) {
  spec was = seen.value.date

  // When it's accepted.
  claim succeeds
    == (user.role >= Role.organizer.rank()
      and is_saved(old db, seen.value)
      and was >= calendar.today(now)
      and (date == was or is_vacant(old db, calendar.today(now), date)))

  // The week leaves its old date for the new one, with its talk.
  claim if succeeds {
    db.weeks.row(date) == (old db).weeks.row(was) and (date == was or db.weeks.row(was) is none)
  }

  // Nothing else changes, and nothing at all if it's refused or is given its own date.
  claim every day: Date {
    day == was or day == date or db.weeks.row(day) == (old db).weeks.row(day)
  }

  claim identical(db, State { ..old db, weeks: db.weeks })
  claim if fails or date == was { identical(db, old db) }

  // No week is lost, even if the rule for a vacant date were wrong.
  claim db.weeks.size() == (old db).weeks.size()

  // It never puts a talk that doesn't exist on the new date.
  claim db.weeks.row(date) == (old db).weeks.row(date) or is_sound(db, date)

  access.check_organizer(user)
  (today, slot) = (calendar.today(now), slot_on(db, seen.value.date))
  seen.check_unchanged(
    slot,
    message: "That week's talk has changed since you began. Cancel, and look at it again.",
  )
  if slot.date < today { fail calls.invalid("That week has already passed.") }
  if date == slot.date { return }
  if date < today {
    fail calls.invalid("That date has already passed.", field: "date")
  }

  if today.plus_months(max_months_to_move) is some(last) and date > last { fail too_far("date") }

  if db.weeks.has(date) {
    fail calls.invalid("That date already has a week.", field: "date")
  }

  // The proof of the store's rules starts from any rows, even those that they'd never have allowed.
  if slot.talk_id is some(id) and not db.talks.has(id) { panic("a week's talk exists") }
  db.weeks.remove(slot.date)
  db.weeks.insert(date, Week { talk_id: slot.talk_id })
}

// Whether a date has no week, and is from today to two years ahead.
spec fn is_vacant(db: State, today: Date, date: Date) -> Bool {
  db.weeks.row(date) is none and date >= today and date <= (today.plus_months(24) else date)
}

// Gives each coming week its talk. `seen` is those weeks as they were when the organizer began, so
// this is refused if another organizer has changed them, or if one has passed meanwhile.
export mutation arrange(
  user: User,
  edit db: State,
  now: Now,
  seen: Seen<List<Slot>>,
  slots: List<Slot>,
) {
  // It saves just the order that was sent, and adds and removes no week.
  claim if succeeds {
    every slot in slots { is_saved(db, slot) }
  }

  claim if succeeds {
    every date: Date {
      if date >= calendar.today(now) and db.weeks.row(date) is not none {
        any slot in slots { slot.date == date }
      }
    }
  }

  claim if succeeds {
    every date: Date {
      (db.weeks.row(date) is none) == ((old db).weeks.row(date) is none)
    }
  }

  claim every date: Date {
    if date < calendar.today(now) { db.weeks.row(date) == (old db).weeks.row(date) }
  }

  access.check_organizer(user)
  today = calendar.today(now)
  coming = slots_from(db, today)
  seen.check_unchanged(
    coming,
    message: "The weeks have changed since you began. Look at them again.",
  )
  if slots.map(slot => slot.date) != coming.map(slot => slot.date) {
    fail calls.invalid("The order has to cover just the coming weeks.")
  }

  prove every i in 0..coming.size { slots[i].date == coming[i].date }
  fill_coming_weeks(edit db, today, slots)
}

fn slots_from(db: State, first: Date) -> List<Slot> {
  claim if succeeds {
    every date: Date {
      if date >= first and db.weeks.row(date) is not none {
        any slot in result { slot.date == date }
      }
    }
  }

  claim if succeeds {
    every j in 0..result.size {
      every i in 0..j { result[i].date != result[j].date }
    }
  }

  db.weeks.all().keys().filter(date => date >= first).map(date => slot_on(db, date))
}

fn fill_coming_weeks(edit db: State, today: Date, slots: [Slot]) {
  proved require every j in 0..slots.size {
    every i in 0..j { slots[i].date != slots[j].date }
  }

  claim if succeeds {
    every slot in slots { is_saved(db, slot) }
  }

  claim every date: Date {
    db.weeks.row(date) == (old db).weeks.row(date) or any slot in slots { slot.date == date }
  }

  // What has been heard can't be unheard by a drag.
  claim every date: Date {
    if date < today { db.weeks.row(date) == (old db).weeks.row(date) }
  }

  // Each week ends up as it was, open, or with a talk that exists.
  claim identical(db, State { ..old db, weeks: db.weeks })
  claim every date: Date {
    db.weeks.row(date) == (old db).weeks.row(date) or is_sound(db, date)
  }

  if slots.any(slot => slot.date < today) { fail calls.invalid("That week has already passed.") }

  // The weeks are emptied first, so that two talks can trade places.
  for slot in slots { db.weeks.put(slot.date, Week {}) }
  for slot in slots {
    check_free(db, slot.talk_id)
    db.weeks.put(slot.date, Week { talk_id: slot.talk_id })
  }
}

spec fn is_saved(db: State, slot: Slot) -> Bool {
  db.weeks.row(slot.date) == Week { talk_id: slot.talk_id }
}

spec fn is_sound(db: State, date: Date) -> Bool {
  if db.weeks.row(date)?.talk_id is some(id) { db.talks.row(id) is not none }
}

// Records which talk a past week really had, if any.
export mutation correct(user: User, edit db: State, now: Now, seen: Seen<Slot>, talk_id: Text?) {
  claim db.weeks.differs_only_at((old db).weeks, seen.value.date)
  claim if succeeds {
    seen.value.date < calendar.today(now) and is_saved(db, Slot { ..seen.value, talk_id })
  }

  access.check_organizer(user)
  date = seen.value.date
  seen.check_unchanged(slot_on(db, date))
  if date >= calendar.today(now) { fail calls.invalid("That week hasn't passed yet.") }
  if talk_id == seen.value.talk_id { return }
  check_free(db, talk_id)
  db.weeks.put(date, Week { talk_id })
}

fn slot_on(db: State, date: Date) -> Slot {
  week = db.weeks.get(date) else fail calls.not_found("That week has been removed or moved.")
  Slot { date, talk_id: week.talk_id }
}

fn check_free(db: State, talk_id: Text?) {
  id = talk_id else return
  if not db.talks.has(id) { fail calls.invalid("One of those talks has been deleted.") }
  if db.has_week(id) { fail calls.invalid("A talk can only have one week.") }
}
