// Proves that someone who is waiting to be let in learns nothing of the seminar, even from a
// refusal. Nothing calls this code.
import calls { CallError, Edit, Seen }
import error
import time { Date }
import server/backend { Now, Tx, User }
import ../share/about { About }
import ../share/minutes { Length, Minutes }
import ../share/outline { IdeaList, IdeaName, Outline }
import ../share/plan { Slot }
import ./absences
import ./access
import ./account { Profile, UserName }
import ./recap_time
import ./roles { Role }
import ./schedule { WeekCount }
import ./seminar
import ./state { Person, State }
import ./talks

// Each export that's handed the State and isn't only for staff. Add a case for each new one.
// overview.plan opens the State by itself, and has its own claim.
pub type Call =
  | me
  | rename(Edit<UserName>)
  | outline_of(Text)
  | propose(Outline)
  | revise(Text, Edit<Outline>)
  | set_recap(Text, IdeaName, Bool)
  | set_minutes(Text, Minutes)
  | set_length(Text, IdeaName, Length)
  | set_ruled_out(Text, IdeaName, Bool)
  | take_suggestion(Text, IdeaList)
  | delete(Text, Seen<Outline>)
  | set_away(Date, Bool)
  | add_weeks(Date, WeekCount)
  | remove_week(Seen<Slot>)
  | change_date(Seen<Slot>, Date)
  | arrange(Seen<List<Slot>>, List<Slot>)
  | correct(Seen<Slot>, Text?)
  | describe(Edit<About>)

type Reply =
  | done
  | text(Text)
  | profile(Profile)
  | outline(Outline)
  | about(About)
  | refused(CallError)
  | failed(error.Error)

// Their reply can be worked out with nothing of what's saved but their own row.
pub fn outsider_learns_nothing(
  user: User,
  edit db: State,
  edit tx: Tx,
  now: Now,
  call: Call,
) -> ProofOnly<Bool> fails nothing {
  claim result

  if user.role >= Role.member.rank() { return proof_only(true) }
  expected = outcome(() => reply_from(db.people.get(user.id), user, call))
  reply = outcome(() => reply_to(user, edit db, edit tx, now, call))

  // The search is too long if it takes all of the calls at once.
  prove if call is :me | :rename(_) { identical(reply, expected) }
  prove if call is :outline_of(_) | :propose(_) | :revise(_, _) { identical(reply, expected) }
  prove if call is :set_recap(_, _, _) | :delete(_, _) | :set_away(_, _) {
    identical(reply, expected)
  }

  prove if call is :set_minutes(_, _) | :set_length(_, _, _) | :set_ruled_out(_, _, _) {
    identical(reply, expected)
  }

  prove if call is :take_suggestion(_, _) { identical(reply, expected) }

  proof_only(identical(reply, expected))
}

fn reply_from(own_row: Person?, user: User, call: Call) -> Reply {
  match call {
    :me => return :profile(Profile { name: name_in(own_row), role: roles.with_rank(user.role) })
    :rename(change) => return :text(change.over(name_in(own_row)))
    :add_weeks(_, _) | :remove_week(_) | :change_date(_, _) => access.check_organizer(user)
    :arrange(_, _) | :correct(_, _) | :describe(_) => access.check_organizer(user)
    else => { _ = access.insider(user) }
  }

  :done
}

fn name_in(row: Person?) -> UserName { row?.name else panic("every account is made with a name") }

fn outcome(reply: fn() -> Reply fails CallError | error.Error) -> Reply {
  reply() catch e {
    match e {
      CallError(refusal) => :refused(refusal)
      error.Error(failure) => :failed(failure)
    }
  }
}

fn reply_to(user: User, edit db: State, edit tx: Tx, now: Now, call: Call) -> Reply {
  match call {
    :me => return :profile(account.me(user, db))
    :rename(name) => return :text(account.rename(user, edit db, now, name))
    :outline_of(id) => return :outline(talks.outline_of(user, db, id))
    :propose(typed) => return :text(talks.propose(user, edit db, edit tx, typed))
    :revise(id, change) => return :outline(talks.revise(user, edit db, id, change))
    :describe(change) => return :about(seminar.describe(user, edit db, change))
    :set_recap(id, idea, is_recapped) => talks.set_recap(user, edit db, id, idea, is_recapped)
    :set_minutes(id, count) => recap_time.set_minutes(user, edit db, id, count)
    :set_length(id, idea, length) => recap_time.set_length(user, edit db, id, idea, length)
    :set_ruled_out(id, idea, is_out) => recap_time.set_ruled_out(user, edit db, id, idea, is_out)
    :take_suggestion(id, shown) => recap_time.take_suggestion(user, edit db, id, shown)
    :delete(id, seen) => talks.delete(user, edit db, id, seen)
    :set_away(date, is_away) => absences.set_away(user, edit db, date, is_away)
    :add_weeks(first, count) => schedule.add_weeks(user, edit db, now, first, count)
    :remove_week(seen) => schedule.remove_week(user, edit db, seen)
    :change_date(seen, date) => schedule.change_date(user, edit db, now, seen, date)
    :arrange(seen, slots) => schedule.arrange(user, edit db, now, seen, slots)
    :correct(seen, talk_id) => schedule.correct(user, edit db, now, seen, talk_id)
  }

  :done
}
