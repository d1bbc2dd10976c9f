import tasks
import test_tabs
import server/private_rows { Private }
import server/scenarios { anonymous, becomes_true, checkpoint }
import ./helpers/accounts { id_of, invited, joined, mailed_code, signed_in }
import ./helpers/dates { march }
import ./main { play }
import ./overview
import ./people
import ./reset
import ./roles { Role }

test "an organizer invites someone, promotes them, demotes them, and disables them"
    with scenarios, test_tabs {
  play(() => {
    (office, since) = (signed_in("admin").open_tab("/account"), checkpoint())
    office.click("People")
    office.type("Their name", "ann")
    office.type("Their email", "ann@example.com")
    office.click("Invite")
    anonymous().send(Server.reset.set_password(mailed_code("ann", since), "a-password"))

    ann = signed_in("ann")
    office.click("Make organizer: ann@example.com")
    expect ann.send(Server.people.list()).size == 2
    office.click("Make member: ann@example.com")
    expect ann.send(Server.people.list()) fails e and e.kind is :forbidden
    office.click("Disable: ann@example.com")
    expect ann.send(Server.people.list()) fails e and e.kind is :signed_out
  })
}

test "someone who joins sees nothing until an organizer lets them in" with scenarios, test_tabs {
  play(() => {
    (admin, ann, (bo, _)) = (signed_in("admin"), joined("ann"), invited("bo"))
    let_in = Server.people.set_role(id_of(admin, "ann"), :member)
    expect ann.send(let_in) fails e and e.kind is :forbidden
    expect bo.send(let_in) fails e and e.kind is :forbidden
    expect ann.send(Server.overview.plan()) fails e
      and e.message == "The organizer hasn't let you in yet."

    tab = ann.open_tab("/")
    expect tab.is_visible("The organizer hasn't let you in yet.")
      and not tab.is_visible("Go to the plan")
    admin.open_tab("/people").click("Let in: ann@example.com")
    expect becomes_true(15s, () => tab.is_visible("Coming weeks"))
    expect ann.send(Server.overview.plan()).unscheduled.is_empty()
  })
}

test "an organizer can disable another, even the first, but not themselves" with scenarios {
  play(() => {
    ((ann, ann_id), first) = (invited("ann", :organizer), signed_in("admin"))
    ann.send(Server.people.set_disabled(id_of(ann, "admin"), true))
    expect first.send(Server.people.list()) fails e and e.kind is :signed_out
    expect ann.send(Server.people.set_disabled(ann_id, true)) fails e and e.kind is :forbidden
  })
}

test "of two organizers who remove each other at once, one is left" with scenarios {
  play(() => {
    ((ann, ann_id), admin) = (invited("ann", :organizer), signed_in("admin"))
    (organizers, others) = ([admin, ann], [ann_id, id_of(admin, "admin")])
    disables = each(true, false)
    replies = simulate(only: [], () => tasks.map_index(2, i => if disables {
      organizers[i].post_call(Server.people.set_disabled(others[i], true))
    } else {
      organizers[i].post_call(Server.people.set_role(others[i], :member))
    }))

    winner = replies.find_where(reply => reply.status() == 200) else panic("one is saved")
    expect replies[1 - winner].status() == if disables { 401 } else { 403 }
    everyone = organizers[winner].send(Server.people.list())
    expect everyone.count(it => it.role is :organizer and not it.is_disabled) == 1
  })
}

test "nobody's role is lowered unless an organizer asks for that" with scenarios {
  play(() => {
    (admin, since, role) = (signed_in("admin"), checkpoint(), each(Role.member, Role.organizer))
    admin.send(Server.people.invite("ann", "ann@example.com"))
    (id, code) = (id_of(admin, "ann"), mailed_code("ann", since))
    admin.send(Server.people.set_role(id, role))
    for _ in 0..2 {
      // Some of these are refused, depending on what came first.
      _ = match each(0..4) {
        0 => admin.post_call(Server.people.invite("Ana", "ann@example.com"))
        1 => admin.post_call(Server.people.set_disabled(id, true))
        2 => admin.post_call(Server.people.set_disabled(id, false))
        else => anonymous().post_call(Server.reset.set_password(code, "a-password"))
      }

      expect admin.send(Server.people.list()).map(it => it.role) == [:organizer, role]
    }
  })
}

test "of the accounts with no saved day, only one that has never been let in gets a new first day" {
  var db = State {}, zed = members.Member { id: "zed", name: "zed@example.com", role: 0 }
  db.people.insert("zed", state.Person { name: "Zed", joined: march(1) })
  db.talks.insert("rings", state.Talk { speaker_id: "ann", title: "Rings" })
  sign = each("none", "role", "invitation", "absence", "talk")
  match sign {
    "role" => zed.role = Role.member.rank()
    "invitation" => zed.invited = true
    "absence" => db.attendance.insert("zed", Private("zed", state.Attendance {}))
    "talk" => db.talks.insert("fields", state.Talk { speaker_id: "zed", title: "Fields" })
    else => {}
  }

  save_first_day(edit db, zed, Role.waiting.rank(), march(8))
  save_first_day(edit db, members.Member { ..zed, role: 0 }, Role.member.rank(), march(15))
  expect db.people.get("zed")?.first_day() == march(if sign == "none" { 15 } else { 1 })
}
