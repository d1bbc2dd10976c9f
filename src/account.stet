// Joining, signing in, and a user's own account.
import calls { Edit }
import server/backend { Now, Password, Session, User }
import ./account_mail
import ./calendar
import ./roles { Role }
import ./state { database, State }

pub type UserName = state.UserName

pub fn name_of(db: State, user_id: Str) -> Text { db.people.get(user_id)?.name else "" }

// Someone who is named again, as by a second invitation, keeps the days that they joined and were
// let in.
pub fn save_name(edit db: State, user_id: Str, name: UserName, now: Moment) {
  person = db.people.get(user_id) else state.Person { name, joined: calendar.today(now) }
  db.people.put(user_id, state.Person { ..person, name })
}

pub data Profile { name: UserName, role: Role }

// This is all that someone may see while they wait to be let in.
export query me(user: User, db: State) -> Profile {
  person = db.people.get(user.id) else panic("every account is made with a name")
  Profile { name: person.name, role: roles.with_rank(user.role) }
}

export mutation rename(user: User, edit db: State, now: Now, name: Edit<UserName>) -> UserName {
  new_name = name.over(me(user, db).name)
  save_name(edit db, user.id, new_name, now)
  new_name
}

// The page calls this twice: the first call mails a code, and the second brings it. Without that, a
// stranger could take someone's address, and be let in by an organizer who goes by it. The
// function that's passed last runs in the transaction that adds the user.
export mutation join(
  edit session: Session,
  name: UserName,
  email: Text,
  password: Password,
  code: Text?,
) by anyone {
  safe to repeat

  account_mail.check_can_send()
  backend.sign_up_with_code(edit session, email, password, code, database, (draft, user) => {
    save_name(edit draft.state, user.id, name, draft.tx.now)
  })
}

export mutation sign_in(edit session: Session, email: Text, password: Password) by anyone {
  safe to repeat

  backend.sign_in(edit session, email, password, database)
}

export mutation change_password(
  edit session: Session,
  user: User,
  old_password: Password,
  new_password: Password,
) {
  backend.change_password(edit session, user, old_password, new_password, database, (_, _) => {})
}
