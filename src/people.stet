// What organizers do to other people's accounts. They can also demote or disable each other. Nobody
// can change their own, so an organizer is always left.
//
// Nothing here sets a password or an address, since whoever can do that can sign in as anyone, and
// read what's private to them. People choose their own passwords, by a link that's mailed to them.
import time { Date }
import server/backend { After, Staff, Tx }
import server/members
import server/password_reset
import ./account
import ./account { UserName }
import ./account_mail
import ./calendar
import ./roles
import ./roles { Role }
import ./state { database, State }

// If the role went to whoever joined first, a stranger could take over a new server. If no
// organizer can sign in, a new ADMIN_EMAIL adds another, who can then disable the old ones.
pub fn add_first_organizer() {
  members.add_admin_from_env_with(
    "ADMIN_EMAIL",
    "ADMIN_PASSWORD",
    database,
    Role.organizer.rank(),
    (draft, added) => account.save_name(edit draft.state, added.id, "Organizer", draft.tx.now),
  )
}

pub data Person {
  key id: Text,
  name: Text,
  email: Text,
  role: Role,
  is_invited: Bool,
  is_disabled: Bool,
  may_change: Bool,
}

export query list(staff: Staff) -> List<Person> {
  database.members().list().items.map(member => Person {
    id: member.id,
    name: account.name_of(database.state(), member.id),
    email: member.name,
    role: roles.with_rank(member.role),
    is_invited: member.invited,
    is_disabled: member.disabled,
    may_change: member.id != staff.id,
  })
}

// Adds a member, and mails them a link. Until they've used it, inviting them again sends a new one.
// Checking the mail settings needs a port, which a transaction can't use. So this returns `After`,
// and Invitation's `save` is the transaction.
export mutation invite(_: Staff, name: UserName, email: Text) -> After<Invitation, ()> {
  account_mail.check_can_send()
  After(Invitation { name, email })
}

data Invitation { name: UserName, email: Text }

Invitation is backend.Change {
  fn save(self, staff: Staff, edit db: State, edit tx: Tx) {
    member = password_reset.invite(edit tx, @email, members.as_staff(staff), database)

    // Someone who is invited again may have been made an organizer meanwhile.
    rank = max(member.role, Role.member.rank())
    account.save_name(edit db, member.id, @name, tx.now)
    give_rank(staff, edit db, edit tx, member.id, rank)
  }
}

// Removes someone who hasn't accepted, which ends their link and frees their address.
export mutation withdraw(staff: Staff, edit db: State, edit tx: Tx, id: Text) {
  members.withdraw_invitation(edit tx, id, members.as_staff(staff), database)
  db.people.remove(id)
}

export mutation set_role(staff: Staff, edit db: State, edit tx: Tx, id: Text, role: Role) {
  give_rank(staff, edit db, edit tx, id, role.rank())
}

// Every role is given here, so that nobody is let in without the day being saved.
pub fn give_rank(staff: Staff, edit db: State, edit tx: Tx, id: Text, rank: Int) {
  before = tx.members.get(id)
  members.set_role(edit tx, id, rank, members.as_staff(staff), database)
  save_first_day(edit db, before else panic("set_role found them"), rank, calendar.today(tx.now))
}

// `before` is their account before it gets the new rank.
fn save_first_day(edit db: State, before: members.Member, rank: Int, today: Date) {
  claim identical(db, State { ..old db, people: db.people })
  claim db.people.differs_only_at((old db).people, before.id)

  // Someone who has been let in keeps their first day, and anyone else's is the day that they are.
  claim if (old db).people.row(before.id) is some(was) {
    db.people.row(before.id) is some(now)
      and now == state.Person { ..was, let_in: now.let_in }
      and now.let_in
        == if was.let_in is not none or has_been_in(old db, before) {
          some(was.first_day())
        } else if rank >= Role.member.rank() {
          some(today)
        } else {
          none
        }
  }

  person = db.people.get(before.id) else panic("every account is made with a name")
  if person.let_in is not none { return }
  if has_been_in(db, before) {
    db.people.put(before.id, state.Person { ..person, let_in: person.joined })
  } else if rank >= Role.member.rank() {
    db.people.put(before.id, state.Person { ..person, let_in: today })
  }
}

// For someone who has no `let_in`. If they were sent back to wait before that was recorded, it
// only shows in what they saved as a member.
fn has_been_in(db: State, member: members.Member) -> Bool {
  claim if member.role >= Role.member.rank() or member.invited { result }

  member.role >= Role.member.rank()
    or member.invited
    or db.attendance.has(member.id)
    or db.talks.all().values().any(talk => talk.speaker_id == member.id)
}

// For someone who has left. They're signed out and can't sign in, and their rows stay.
export mutation set_disabled(
  staff: Staff,
  edit _db: State,
  edit tx: Tx,
  id: Text,
  is_disabled: Bool,
) {
  if is_disabled {
    members.disable(edit tx, id, members.as_staff(staff), database)
  } else {
    members.enable(edit tx, id, members.as_staff(staff), database)
  }
}
