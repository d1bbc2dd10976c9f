import test_tabs { css }
import server/scenarios { TestClient, kill, start }
import ../share/plan
import ./helpers/accounts { invited, signed_in }
import ./helpers/dates { arrange_as, march }
import ./main { play }
import ./overview
import ./schedule

with scenarios

test "a talk is proposed once, even if it's sent again after a restart" with test_tabs {
  play(() => {
    (ann, _) = invited("ann")
    same_call = ann.with_header("idempotency-key", "k1")
    id = same_call.send(Server.talks.propose(Outline { title: "Rings" }))
    kill()
    start([])
    expect same_call.send(Server.talks.propose(Outline { title: "Rings" })) == id
    expect ann.open_tab("/").texts(css("#unscheduled a")) == ["Rings"]
  })
}

fn only_talk(member: TestClient) -> plan.Talk {
  copy member.send(Server.overview.plan()).unscheduled[0]
}

test "nobody but its speaker can change a talk, not even the organizer" {
  play(() => {
    ((ann, _), (bo, _)) = (invited("ann"), invited("bo"))
    rings = Outline { title: "Rings", assumes: ["group"] }
    id = ann.send(Server.talks.propose(rings))
    before = only_talk(ann)
    refusal = "Only its speaker can change a talk."
    for other in [bo, signed_in("admin")] {
      change = Edit.of(rings, Outline { title: "Mine now" })
      expect other.send(Server.talks.revise(id, change)) fails e and e.message == refusal
      expect other.send(Server.talks.set_recap(id, "group", true)) fails e and e.message == refusal
      expect other.send(Server.talks.delete(id, Seen.of(rings))) fails e and e.message == refusal
    }

    expect only_talk(ann) == before
  })
}

test "an idea is listed once however it's spelled, and isn't both explained and assumed" {
  play(() => {
    (ann, _) = invited("ann")
    both = Outline { title: "Modules", explains: ["Módulo"], assumes: ["ring", "modulo"] }
    expect ann.send(Server.talks.propose(both)) fails e and e.message.contains("explain and assume")
    _ = ann.send(Server.talks.propose(Outline { ..both, assumes: [" free  ring", "Free ring"] }))
    expect only_talk(ann).assumes == ["free ring"]
  })
}

test "a recap is added once, outlasts an edit, and goes once the idea is explained" {
  play(() => {
    (ann, _) = invited("ann")
    first = Outline { title: "Modules", assumes: ["ring", "ideal", "field"] }
    id = ann.send(Server.talks.propose(first))
    for idea in ["Ring", "ring", "ideal", "field"] {
      ann.send(Server.talks.set_recap(id, idea, true))
    }

    ann.send(Server.talks.set_recap(id, "FIELD", false))
    expect only_talk(ann).recaps == ["ring", "ideal"]

    _ = ann.send(Server.talks.revise(id, Edit.of(first, Outline {
      title: "Rings",
      explains: ["Ring"],
    })))

    expect only_talk(ann).recaps == ["ideal"]
    expect ann.send(Server.talks.set_recap(id, "ring", true)) fails e
      and e.message == "Your talk already explains that idea."
  })
}

test "a recap whose name has no letters is refused, and not silently dropped" {
  play(() => {
    (ann, _) = invited("ann")
    id = ann.send(Server.talks.propose(Outline { title: "Review" }))
    expect ann.send(Server.talks.set_recap(id, "\u{301}", true)) fails e
      and e.message == "Name each idea in up to 80 characters."
  })
}

test "a talk has room for 40 recaps" {
  play(() => {
    (ann, _) = invited("ann")
    id = ann.send(Server.talks.propose(Outline { title: "Review" }))
    for n in 1..=40 { ann.send(Server.talks.set_recap(id, "lemma {n}", true)) }
    expect ann.send(Server.talks.set_recap(id, "one more", true)) fails e
      and e.message == "List at most 40 ideas."
  })
}

test "a speaker may have 100 talks waiting, which holds up nobody else" {
  play(() => {
    (admin, (ann, _)) = (signed_in("admin"), invited("ann"))
    propose = Server.talks.propose(Outline { title: "Rings" })
    ids = List.filled_by(100, _ => ann.send(propose))
    expect ann.send(propose) fails e and e.message.starts_with("Too many of your talks")
    _ = admin.send(propose)

    admin.send(Server.schedule.add_weeks(march(4), 1))
    arrange_as(admin, [ids[0]])
    _ = ann.send(propose)
    arrange_as(admin, [none])
    ann.send(Server.talks.set_recap(ids[0], "group", true))
    expect admin.send(Server.overview.plan()).unscheduled.size == 102
  })
}

test "a talk that has changed on another device isn't overwritten or deleted" {
  play(() => {
    (ann, _) = invited("ann")
    (first, second) = (Outline { title: "Rings" }, Outline { title: "Local rings" })
    id = ann.send(Server.talks.propose(first))
    _ = ann.send(Server.talks.revise(id, Edit.of(first, second)))
    late = Edit.of(first, Outline { title: "Fields" })
    expect ann.send(Server.talks.revise(id, late)) fails e and e.code == "changed_elsewhere"
    expect ann.send(Server.talks.delete(id, Seen.of(first))) fails e
      and e.code == "changed_elsewhere"
    ann.send(Server.talks.delete(id, Seen.of(second)))
    expect ann.send(Server.talks.outline_of(id)) fails e
      and e.message == "That talk has been deleted."
  })
}
