import calls { Seen }
import server/access_test { Customer }
import server/request_search
import server/scenarios { TestClient, anonymous }
import server/two_worlds
import ../share/ordering
import ../share/outline { Outline }
import ../share/plan { Slot }
import ./absences
import ./helpers/accounts { invited, joined, signed_in }
import ./helpers/dates { arrange_as, march }
import ./main { play }
import ./overview
import ./people
import ./recap_time
import ./schedule
import ./talks

// This fails if a member can change what's another's or use what's only for organizers, or if
// someone who is waiting can use anything but their own account. It finds each export by itself.
test "each route keeps users apart" with scenarios {
  set_time_limit(5m)
  access_test.run(play_in_term, set_up_users, [
    :shared("/_calls/account/join"),
    :shared("/_calls/reset/*"),
    :shared("/_calls/overview/plan"),
  ])
}

// The store's rules answer 500, so this finds a route that lacks a refusal of its own.
test "no request breaks a rule or makes the server panic" (seed: request_search.Seed)
    with scenarios {
  set_time_limit(5m)
  request_search.run(play_in_term, seed, set_up_for_search, requests: 250)
}

fn set_up_for_search(name: Str) -> Customer {
  admin = signed_in("admin")
  admin.send(Server.people.invite("late-{name}", "late-{name}@example.com"))  // to withdraw

  past = Slot { date: Date { year: 2027, month: 2, day: 25 }, talk_id: none }
  talk_id = admin.send(Server.talks.propose(Outline { title: "Given early" }))
  admin.send(Server.schedule.add_weeks(past.date, 1))
  admin.send(Server.schedule.correct(Seen.of(past), talk_id))
  admin.send(Server.schedule.correct(Seen.of(Slot { ..past, talk_id }), none))

  // The search needs an example of an order that changes something.
  order = ordering.current(admin.send(Server.overview.plan()))
  arrange_as(admin, [order[0], talk_id])
  arrange_as(admin, order)

  coming = Slot { date: march(25), talk_id: none }
  admin.send(Server.schedule.add_weeks(coming.date, 1))
  admin.send(Server.schedule.change_date(Seen.of(coming), march(26)))
  admin.send(Server.schedule.remove_week(Seen.of(Slot { ..coming, date: march(26) })))
  set_up_users(name)
}

// The first test lets a `:shared` route send anything. This one plays a scene twice, changing only
// a secret, and fails if any route then sends an outsider something different.
test "only organizers can tell what a member's email address is" with scenarios {
  set_time_limit(5m)
  two_worlds.run(play, worlds => {
    (admin, (bo, bo_id)) = (signed_in("admin"), invited("bo"))
    _ = worlds.secretly_either(
      owner: admin,
      outsiders: [bo, anonymous()],
      () => admin.post_call(Server.people.invite("Ann", "ann@example.com")),
      () => admin.post_call(Server.people.invite("Ann", "amy@example.com")),
    )
    try_what_needs_arguments([bo, anonymous()], bo_id)
  })
}

test "nobody outside the seminar can tell who is away, or what the talks are" with scenarios {
  set_time_limit(5m)
  two_worlds.run(play, worlds => {
    (admin, (ann, ann_id), stranger) = (signed_in("admin"), invited("ann"), joined("mal"))
    admin.send(Server.schedule.add_weeks(march(4), 1))
    _ = worlds.secretly(owner: ann, outsiders: [stranger, anonymous()], () => {
      _ = ann.send(Server.talks.propose(Outline { title: "Rings" }))
      ann.post_call(Server.absences.set_away(march(4), true))
    })

    try_what_needs_arguments([stranger, anonymous()], ann_id)
  })
}

// two_worlds can't make up arguments for these calls.
fn try_what_needs_arguments(outsiders: [TestClient], member_id: Str) {
  for outsider in outsiders {
    _ = outsider.post_call(Server.people.withdraw(member_id))
    _ = outsider.post_call(Server.schedule.arrange(Seen.of([]), []))
  }
}

// What's allowed comes after `except`, so that a route that's added later is refused too.
const only_for_members = """
  /_calls/* except /_calls/account/* /_calls/reset/* /_calls/session /_calls/sign_out
  """

// Both members' set-ups have to begin from the same weeks, so the first talk is placed only once.
fn play_in_term(scene: fn()) {
  play(() => {
    admin = signed_in("admin")
    admin.send(Server.schedule.add_weeks(march(4), 2))
    arrange_as(admin, [admin.send(Server.talks.propose(Outline { title: "Opening" })), none])
    scene()
  })
}

// This is called for each of two members, on one server.
fn set_up_users(name: Str) -> Customer {
  ((member, _), admin) = (invited(name), signed_in("admin"))
  (waiting, signed_out) = (joined("new-{name}"), joined("old-{name}"))
  expect signed_out.post("/_calls/sign_out", "").status() == 204
  (leaver, leaver_id) = invited("left-{name}", :organizer)
  admin.send(Server.schedule.add_weeks(march(4), 2))
  member.send(Server.absences.set_away(march(4), true))
  id = member.send(Server.talks.propose(Outline {
    title: "Rings",
    explains: ["ring"],
    assumes: ["group"],
  }))

  member.send(Server.talks.set_recap(id, "group", true))
  member.send(Server.recap_time.set_minutes(id, 20))
  member.send(Server.recap_time.set_length(id, "group", 3))
  member.send(Server.recap_time.set_ruled_out(id, "field", true))
  member.send(Server.recap_time.take_suggestion(id, ["module"]))

  // This talk comes last, so that the member's ideas are early in the plan. If they're much later,
  // the test notes that it can't make take_suggestion work.
  _ = leaver.send(Server.talks.propose(Outline { title: "Left behind" }))

  // Saving the order or a date as it stands works every time, so the test can replay it as anyone.
  open = Slot { date: march(11), talk_id: none }
  admin.send(Server.schedule.change_date(Seen.of(open), open.date))
  arrange_as(admin, ordering.current(admin.send(Server.overview.plan())))
  Customer {
    people: [member],
    staff: [copy admin],
    staff_only: ["/_calls/people/*", "/_calls/schedule/*", "/_calls/seminar/*"],
    refused: [(signed_out, "/_calls/account/me"), (waiting, only_for_members)],
    leavers: [(leaver, admin.new_call(Server.people.set_disabled(leaver_id, true)))],
  }
}
