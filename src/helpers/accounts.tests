// Where scenes get their users. A login is the part of an address before the @.
//
// `Server.FILE.NAME(…)` makes the call that the page would. A client's `send` sends it and returns
// the result, or fails as it would on the page. `post_call` returns the whole reply.
import test_tabs { BrowserTab }
import server/scenarios {
  Checkpoint, Reply, TestClient, anonymous, as_user, becomes_true, checkpoint, last_as_reply,
}
import ../account
import ../people
import ../reset
import ../roles { Role }

// The settings in `play` add an organizer, who is `signed_in("admin")`.
pub fn signed_in(login: Str) -> TestClient {
  signing_in = Server.account.sign_in("{login}@example.com", "a-password")
  as_user(login).with_login(anonymous().post_call(signing_in))
}

// Returns someone whom the first organizer has invited, and their account's id. Their name is their
// login unless it's given.
pub fn invited(login: Str, role: Role = :member, name: Text? = none) -> (TestClient, Text) {
  (admin, since) = (signed_in("admin"), checkpoint())
  admin.send(Server.people.invite(name else login, "{login}@example.com"))
  anonymous().send(Server.reset.set_password(mailed_code(login, since), "a-password"))
  id = id_of(admin, login)
  admin.send(Server.people.set_role(id, role))  // access.tests replays this, even for a member.
  (signed_in(login), id)
}

// Returns someone who has joined by themselves, and is waiting to be let in.
pub fn joined(login: Str, name: Text? = none, domain: Str = "example.com") -> TestClient {
  (shown, email, since) = (name else login, "{login}@{domain}", checkpoint())
  _ = post_join(shown, email, none)
  as_user(login).with_login(post_join(shown, email, mailed_code(login, since, domain: domain)))
}

pub fn post_join(name: Str, email: Str, code: Text?) -> Reply {
  anonymous().post_call(Server.account.join(name, email, "a-password", code))
}

// Returns the code in the newest mail to them, which starts with that or with a link that ends in
// it.
pub fn mailed_code(login: Str, since: Checkpoint, domain: Str = "example.com") -> Text {
  to_them: Text = "MAIL {login.lower_ascii()}@{domain}"
  expect becomes_true(20s, () => not since.outgoing_calls(to_them).is_empty())
  line = copy last_as_reply(since.outgoing_calls(to_them)).body.lines()[0]
  Text(line.cut('#').1 else line)
}

pub fn id_of(staff: TestClient, login: Str) -> Text {
  everyone = staff.send(Server.people.list())
  copy (everyone.first_where(it => it.email == "{login}@example.com") else panic("not listed")).id
}

pub fn sign_in_by_form(tab: BrowserTab, login: Str, password: Str) {
  tab.type("Email", "{login}@example.com")
  tab.type("Password", password)
  tab.click("Sign in")
}
