// A scene starts on Monday, March 1, 2027, at 6 in the morning in Buenos Aires.
import tasks
import server/scenarios { TestClient, wait }
import ../share/ordering
import ../share/outline { Outline }
import ./helpers/accounts { invited, signed_in }
import ./helpers/dates { arrange_as, filled, march, slots_of }
import ./main { play }
import ./overview
import ./talks

with scenarios

fn titles(member: TestClient) -> List<Text> {
  member.send(Server.overview.plan()).weeks
    .map(week => "{week.date.day} {week.talk?.title else "-"}")
}

data Term { admin: TestClient, ann: TestClient, rings: Text, fields: Text }

// Ann gives Rings on March 4 and Fields on the 11th, and the 18th is open.
fn start_term() -> Term {
  (admin, (ann, _)) = (signed_in("admin"), invited("ann"))
  rings = ann.send(Server.talks.propose(Outline { title: "Rings" }))
  fields = ann.send(Server.talks.propose(Outline { title: "Fields" }))
  admin.send(Server.schedule.add_weeks(march(4), 3))
  arrange_as(admin, [rings, fields, none])
  Term { admin, ann, rings, fields }
}

test "the organizer adds weeks, swaps two talks, and removes a week without losing its talk" {
  play(() => {
    Term { admin, ann, rings, fields } = start_term()
    arrange_as(admin, [fields, rings, none])
    admin.send(Server.schedule.add_weeks(march(11), 3))
    expect titles(ann) == ["4 Fields", "11 Rings", "18 -", "25 -"]
    expect ann.send(Server.overview.plan()).unscheduled.is_empty()

    admin.send(Server.schedule.remove_week(Seen.of(slots_of(admin)[1])))
    expect titles(ann) == ["4 Fields", "18 -", "25 -"]
    expect ann.send(Server.overview.plan()).unscheduled.map(talk => talk.title) == ["Rings"]
  })
}

test "a member can't touch the calendar, even by deleting a talk that's on it" {
  play(() => {
    Term { ann, rings, fields, .. } = start_term()
    first = Seen.of(slots_of(ann)[0])
    expect arrange_as(ann, [fields, rings, none]) fails e and e.kind is :forbidden
    expect ann.send(Server.schedule.add_weeks(march(25), 1)) fails e and e.kind is :forbidden
    expect ann.send(Server.schedule.remove_week(first)) fails e and e.kind is :forbidden
    expect ann.send(Server.schedule.change_date(first, march(5))) fails e and e.kind is :forbidden
    expect ann.send(Server.schedule.correct(first, none)) fails e and e.kind is :forbidden
    expect ann.send(Server.talks.delete(rings, Seen.of(Outline { title: "Rings" }))) fails e
      and e.message.contains("Ask the organizer")
  })
}

test "a bad order or date is refused whole" {
  play(() => {
    Term { admin, rings, fields, .. } = start_term()
    expect arrange_as(admin, [fields, rings, rings]) fails e
      and e.message == "A talk can only have one week."
    expect arrange_as(admin, [fields, none, "gone"]) fails e and e.message.contains("deleted")
    seen = slots_of(admin)
    expect admin.send(Server.schedule.arrange(Seen.of(seen), seen[1..])) fails e
      and e.message.contains("just the coming weeks")
    expect admin.send(
      Server.schedule.add_weeks(Date { year: each(27, 9999), month: 3, day: 4 }, 2)
    ) fails e and e.message.contains("within two years")
    expect titles(admin) == ["4 Rings", "11 Fields", "18 -"]
  })
}

test "once its week has passed, a talk only moves by a correction" {
  play(() => {
    Term { admin, rings, fields, .. } = start_term()
    seen = slots_of(admin)
    wait(89h)  // It's 11 at night on the 4th, though the 5th has begun in UTC.
    arrange_as(admin, [rings, fields, none])
    expect admin.send(Server.schedule.correct(Seen.of(seen[0]), none)) fails e
      and e.message == "That week hasn't passed yet."

    wait(1h)
    swap = Server.schedule.arrange(Seen.of(seen), filled(seen, [fields, rings, none]))
    expect admin.send(swap) fails e and e.code == "changed_elsewhere"
    expect arrange_as(admin, [fields, rings]) fails e and e.message.contains("only have one week")
    expect admin.send(Server.schedule.correct(Seen.of(seen[0]), fields)) fails e
      and e.message.contains("only have one week")

    admin.send(Server.schedule.correct(Seen.of(seen[0]), none))
    arrange_as(admin, [rings, fields])
    expect titles(admin) == ["4 -", "11 Rings", "18 Fields"]
  })
}

test "of two organizers who save an order at once, one wins whole and the other is told" {
  play(() => {
    Term { admin, rings, fields, .. } = start_term()
    (organizers, seen) = ([admin, invited("bo", :organizer).0], slots_of(admin))
    orders = [filled(seen, [fields, rings, none]), filled(seen, [none, fields, rings])]
    replies = simulate(only: [], () => tasks.map_index(2, i => {
      organizers[i].post_call(Server.schedule.arrange(Seen.of(seen), orders[i]))
    }))

    winner = replies.find_where(reply => reply.status() == 200) else panic("one is saved")
    expect replies[1 - winner].contains("The weeks have changed")
    expect slots_of(admin) == orders[winner]
  })
}

test "a talk is either scheduled or deleted, if both are tried at once" {
  play(() => {
    Term { admin, ann, rings, fields } = start_term()
    arrange_as(admin, [rings, none, none])
    seen = slots_of(admin)
    replies = simulate(only: [], () => tasks.map_index(2, i => if i == 0 {
      admin.post_call(Server.schedule.arrange(Seen.of(seen), filled(seen, [rings, fields, none])))
    } else {
      ann.post_call(Server.talks.delete(fields, Seen.of(Outline { title: "Fields" })))
    }))

    expect replies.count(reply => reply.status() == 200) == 1
    expect titles(ann)[1] == if replies[0].status() == 200 { "11 Fields" } else { "11 -" }
  })
}

fn change_date_as(organizer: TestClient, seen: Slot, date: Date) {
  organizer.send(Server.schedule.change_date(Seen.of(seen), date))
}

test "a week's date can be changed to any from today through the same day two years on" {
  play(() => {
    Term { admin, .. } = start_term()
    for date in [march(1), Date { year: 2029, month: 3, day: 1 }] {
      change_date_as(admin, slots_of(admin)[0], date)
    }

    expect titles(admin) == ["11 Fields", "18 -", "1 Rings"]
    for (date, reason) in [
      (Date { year: 2027, month: 2, day: 28 }, "That date has already passed."),
      (Date { year: 0, month: 1, day: 1 }, "That date has already passed."),
      (Date { year: 2029, month: 3, day: 2 }, "Choose a date within two years of today."),
      (Date { year: 9999, month: 12, day: 31 }, "Choose a date within two years of today."),
      (march(18), "That date already has a week."),
    ] {
      expect change_date_as(admin, slots_of(admin)[0], date) fails e and e.message == reason
    }

    expect titles(admin) == ["11 Fields", "18 -", "1 Rings"]
  })
}

test "a week that's over two years ahead can keep its date, or come nearer" {
  play(() => {
    admin = signed_in("admin")
    admin.send(Server.schedule.add_weeks(Date { year: 2029, month: 3, day: 1 }, 2))
    slots = slots_of(admin)
    change_date_as(admin, slots[1], slots[1].date)
    expect slots_of(admin) == slots
    change_date_as(admin, slots[1], march(9))
    expect titles(admin) == ["9 -", "1 -"]
  })
}

test "a week's date can be changed until midnight in Buenos Aires" {
  play(() => {
    Term { admin, .. } = start_term()
    wait(89h)  // It's 11 at night on the 4th, though the 5th has begun in UTC.
    change_date_as(admin, slots_of(admin)[0], march(5))
    change_date_as(admin, slots_of(admin)[0], march(4))
    wait(1h)
    for day in [4, 5] {
      expect change_date_as(admin, slots_of(admin)[0], march(day)) fails e
        and e.message == "That week has already passed."
    }

    expect titles(admin) == ["4 Rings", "11 Fields", "18 -"]
  })
}

test "of two organizers who move one week at once, or two weeks to one date, one is told" {
  play(() => {
    Term { admin, .. } = start_term()
    (organizers, seen) = ([admin, invited("bo", :organizer).0], slots_of(admin))
    (second, outcome, reason) = each(
      ((seen[0], march(19)), "11 Fields, 18 -, 19 Rings", "removed or moved"),
      ((seen[1], march(5)), "4 Rings, 5 Fields, 18 -", "already has a week"),
    )

    changes = [(seen[0], march(5)), second]
    replies = simulate(only: [], () => tasks.map_index(2, i => {
      organizers[i].post_call(Server.schedule.change_date(Seen.of(changes[i].0), changes[i].1))
    }))

    winner = replies.find_where(reply => reply.status() == 200) else panic("one is saved")
    expect replies[1 - winner].contains(reason)
    expect titles(admin).join(", ") == ["5 Rings, 11 Fields, 18 -", outcome][winner]
  })
}

test "a week is either moved or given another talk, if both are tried at once" {
  play(() => {
    Term { admin, rings, fields, .. } = start_term()
    (bo, seen) = (invited("bo", :organizer).0, slots_of(admin))
    replies = simulate(only: [], () => tasks.map_index(2, i => if i == 0 {
      admin.post_call(Server.schedule.change_date(Seen.of(seen[0]), march(5)))
    } else {
      bo.post_call(Server.schedule.arrange(Seen.of(seen), filled(seen, [fields, rings, none])))
    }))

    winner = replies.find_where(reply => reply.status() == 200) else panic("one is saved")
    expect replies[1 - winner].contains("changed since you began")
    expect titles(admin).join(", ")
      == ["5 Rings, 11 Fields, 18 -", "4 Fields, 11 Rings, 18 -"][winner]
  })
}

test "the waiting talks are previewed in the order that they have once it's saved" {
  play(() => {
    Term { admin, rings, fields, .. } = start_term()
    arrange_as(admin, [fields, rings, none])
    previewed = ordering.preview(admin.send(Server.overview.plan()), [none, none, none])
    arrange_as(admin, [none, none, none])
    expect previewed == admin.send(Server.overview.plan())
  })
}
