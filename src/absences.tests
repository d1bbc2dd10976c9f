import calls { Seen }
import tasks
import server/scenarios { TestClient, kill, start, wait }
import ./helpers/accounts { invited, joined, signed_in }
import ./helpers/dates { march, slots_of }
import ./main { play }
import ./overview
import ./people
import ./schedule

with scenarios

// Gives the names of those who are away, for each week.
fn away(member: TestClient) -> List<Text> {
  plan = member.send(Server.overview.plan())
  plan.weeks.map(week => {
    plan.members.filter(it => week.away.has(it.id)).map(it => copy it.name).join(" ")
  })
}

fn organizer_with_weeks() -> TestClient {
  admin = signed_in("admin")
  admin.send(Server.schedule.add_weeks(march(4), 3))
  admin
}

test "members mark weeks at the same time, and every mark outlasts a restart" {
  play(() => {
    admin = organizer_with_weeks()
    ((ann, _), (bo, _)) = (invited("ann"), invited("bo"))
    marks = [(copy ann, 4), (copy ann, 11), (copy bo, 11), (copy bo, 18)]
    _ = simulate(only: [], () => tasks.map_index(4, i => {
      marks[i].0.post_call(Server.absences.set_away(march(marks[i].1), true))
    }))

    bo.send(Server.absences.set_away(march(18), false))
    kill()
    start([])
    expect away(admin) == ["ann", "ann bo", ""]
  })
}

test "a mark that's sent again after a crash or a failed disk is saved" {
  play(() => {
    (admin, (ann, _)) = (organizer_with_weeks(), invited("ann"))
    same_call = ann.with_header("idempotency-key", "k1")
    _ = simulate(() => same_call.post_call(Server.absences.set_away(march(11), true)))
    same_call.send(Server.absences.set_away(march(11), true))
    expect away(admin) == ["", "ann", ""]
  })
}

test "a newcomer missed the weeks before they joined, until they say otherwise" {
  play(() => {
    admin = organizer_with_weeks()
    wait(240h)  // It's the 11th.
    (ann, _) = invited("ann")
    expect away(admin) == ["ann", "", ""]
    ann.send(Server.absences.set_away(march(4), false))
    expect away(admin) == ["", "", ""]
  })
}

test "inviting someone again doesn't make them absent from the weeks in between" {
  play(() => {
    admin = organizer_with_weeks()
    admin.send(Server.people.invite("ann", "ann@example.com"))
    wait(264h)
    admin.send(Server.people.invite("ann", "ann@example.com"))
    expect away(admin) == ["", "", ""]
  })
}

test "a removed week takes no marks, and has its old ones when it's added again" {
  play(() => {
    (admin, (ann, _)) = (organizer_with_weeks(), invited("ann"))
    ann.send(Server.absences.set_away(march(11), true))
    admin.send(Server.schedule.remove_week(Seen.of(slots_of(admin)[1])))
    expect ann.send(Server.absences.set_away(march(11), false)) fails e
      and e.message == "That week has been removed or moved."
    admin.send(Server.schedule.add_weeks(march(11), 1))
    expect away(admin) == ["", "ann", ""]
  })
}

test "those who are waiting or disabled aren't members" {
  play(() => {
    admin = organizer_with_weeks()
    (_, (_, bo_id), stranger) =
      (admin.send(Server.people.invite("Ángel", "angel@example.com")), invited("bo"), joined("mal"))
    admin.send(Server.people.set_disabled(bo_id, true))
    expect stranger.send(Server.absences.set_away(march(4), true)) fails e and e.kind is :forbidden
    expect admin.send(Server.overview.plan()).members.map(it => it.name) == ["Ángel", "Organizer"]
  })
}
