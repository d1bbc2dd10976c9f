import server/access_test { Customer }
import server/scenarios { anonymous }
import server/two_worlds
import ../share/outline { Outline }
import ./account { joined, signed_in }
import ./main { play }
import ./people { invited }
import ./talks

// This fails if a member can change what's another's or use what's only for organizers, or if
// someone who is waiting can use anything but their own account. It finds each export by itself.
test "each route keeps users apart" with scenarios {
  set_time_limit(5m)
  access_test.run(play, set_up_users, [
    :shared("/_calls/account/join"),
    :shared("/_calls/reset/*"),
    :shared("/_calls/overview/plan"),
  ])
}

// The test above lets a `:shared` route send anything. This one plays a scene twice, changing only
// a secret, and fails if any route then sends an outsider something different.
test "only organizers can tell what a member's email address is" with scenarios {
  set_time_limit(5m)
  two_worlds.run(play, worlds => {
    (admin, (bo, _)) = (signed_in("admin"), invited("bo"))
    _ = worlds.secretly_either(
      owner: admin,
      outsiders: [bo, anonymous()],
      () => admin.post_call(Server.people.invite("Ann", "ann@example.com")),
      () => admin.post_call(Server.people.invite("Ann", "amy@example.com")),
    )
  })
}

// What's allowed comes after `except`, so that a route that's added later is refused too.
const only_for_members = """
  /_calls/* except /_calls/account/* /_calls/reset/* /_calls/session /_calls/sign_out
  """

// This is called for each of two members, on one server.
fn set_up_users(name: Str) -> Customer {
  ((member, _), admin) = (invited(name), signed_in("admin"))
  (waiting, signed_out) = (joined("new-{name}"), joined("old-{name}"))
  expect signed_out.post("/_calls/sign_out", "").status() == 204
  (leaver, leaver_id) = invited("left-{name}", :organizer)
  _ = leaver.send(Server.talks.propose(Outline { title: "Left behind" }))
  Customer {
    people: [member],
    staff: [copy admin],
    staff_only: ["/_calls/people/*", "/_calls/schedule/*"],
    refused: [(signed_out, "/_calls/account/me"), (waiting, only_for_members)],
    leavers: [(leaver, admin.new_call(Server.people.set_disabled(leaver_id, true)))],
  }
}
