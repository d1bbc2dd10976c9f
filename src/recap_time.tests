import calls { Edit }
import tasks
import server/scenarios { TestClient, kill, start }
import ../share/outline { Outline }
import ../share/plan
import ./helpers/accounts { invited, signed_in }
import ./helpers/dates { arrange_as, march }
import ./main { play }
import ./overview
import ./schedule

with scenarios

fn seen_by(member: TestClient, id: Str) -> plan.Talk {
  member.send(Server.overview.plan()).talks().first_where(talk => talk.id == id) else never
}

test "a talk has 10 minutes and a recap takes 5, until its speaker says otherwise" {
  play(() => {
    ((ann, _), (bo, _)) = (invited("ann"), invited("bo"))
    id = ann.send(Server.talks.propose(Outline { title: "Modules" }))
    other = ann.send(Server.talks.propose(Outline { title: "Fields" }))
    for idea in ["ring", "ideal"] { ann.send(Server.talks.set_recap(id, idea, true)) }
    expect seen_by(bo, id).minutes == 10 and seen_by(bo, id).minutes_used() == 10

    ann.send(Server.recap_time.set_length(id, "RING", 30))
    ann.send(Server.recap_time.set_minutes(id, 0))
    expect seen_by(bo, id).minutes_left() == -35 and seen_by(bo, id).recaps == ["ring", "ideal"]
    expect seen_by(bo, other).minutes == 10 and seen_by(bo, other).length_of("ring") == 5
  })
}

test "nobody but its speaker sets a talk's minutes, lengths or rulings, or takes its suggestion" {
  play(() => {
    ((ann, _), (bo, _)) = (invited("ann"), invited("bo"))
    id = ann.send(Server.talks.propose(Outline { title: "Modules" }))
    before = seen_by(ann, id)
    refusal = "Only its speaker can change a talk."
    for other in [bo, signed_in("admin")] {
      expect other.send(Server.recap_time.set_minutes(id, 20)) fails e and e.message == refusal
      expect other.send(Server.recap_time.set_length(id, "ring", 2)) fails e
        and e.message == refusal
      expect other.send(Server.recap_time.set_ruled_out(id, "ring", true)) fails e
        and e.message == refusal
      expect other.send(Server.recap_time.take_suggestion(id, ["ring"])) fails e
        and e.message == refusal
    }

    expect seen_by(ann, id) == before
  })
}

test "lengths and rulings outlast a removed recap, an edit, a move and a restart" {
  play(() => {
    (admin, (ann, _)) = (signed_in("admin"), invited("ann"))
    first = Outline { title: "Modules", assumes: ["ring"] }
    id = ann.send(Server.talks.propose(first))
    ann.send(Server.recap_time.set_minutes(id, 12))
    ann.send(Server.recap_time.set_length(id, "Ring", 8))
    ann.send(Server.recap_time.set_ruled_out(id, "ríng", true))
    for is_recapped in [true, false] { ann.send(Server.talks.set_recap(id, "ring", is_recapped)) }

    second = Outline { title: "Rings", explains: ["ring"] }
    _ = ann.send(Server.talks.revise(id, Edit.of(first, second)))
    _ = ann.send(Server.talks.revise(id, Edit.of(second, Outline { ..first, assumes: ["RING"] })))
    admin.send(Server.schedule.add_weeks(march(4), 2))
    arrange_as(admin, [id, none])
    arrange_as(admin, [none, id])
    kill()
    start([])

    talk = seen_by(admin, id)
    expect talk.minutes == 12
    expect talk.preferences == [plan.Preference { idea: "RING", length: 8, is_ruled_out: true }]
  })
}

test "a talk keeps lengths and rulings for 100 ideas, and one that's reset makes room" {
  play(() => {
    (ann, _) = invited("ann")
    id = ann.send(Server.talks.propose(Outline { title: "Review" }))
    for n in 1..=50 {
      ann.send(Server.recap_time.set_length(id, "lemma {n}", 2))
      ann.send(Server.recap_time.set_ruled_out(id, "theorem {n}", true))
    }

    refusal = "A talk keeps lengths and rulings for at most 100 ideas."
    expect ann.send(Server.recap_time.set_length(id, "ring", 2)) fails e and e.message == refusal
    expect ann.send(Server.recap_time.set_ruled_out(id, "ring", true)) fails e
      and e.message == refusal

    ann.send(Server.recap_time.set_ruled_out(id, "Lemma 1", true))
    ann.send(Server.recap_time.set_length(id, "lemma 2", 5))
    ann.send(Server.recap_time.set_ruled_out(id, "theorem 1", false))
    for idea in ["ring", "field"] { ann.send(Server.recap_time.set_length(id, idea, 2)) }
    expect seen_by(ann, id).preferences.size == 100
  })
}

test "a suggested recap that's there already counts once" {
  play(() => {
    (ann, _) = invited("ann")
    id = ann.send(Server.talks.propose(Outline { title: "Modules" }))
    ann.send(Server.talks.set_recap(id, "Ring", true))
    for _ in 0..2 {
      ann.send(Server.recap_time.take_suggestion(id, ["ideal", "ríng", "IDEAL"]))
    }

    expect seen_by(ann, id).recaps == ["Ring", "ideal"] and seen_by(ann, id).minutes_left() == 0
  })
}

test "a suggestion that no longer suits the talk adds nothing, and the speaker is told why" {
  play(() => {
    (ann, _) = invited("ann")
    first = Outline { title: "Modules" }
    id = ann.send(Server.talks.propose(first))
    reason = match each(0..5) {
      0 => {
        ann.send(Server.recap_time.set_minutes(id, 9))
        "your talk would be 1 min over its time"
      }
      1 => {
        ann.send(Server.recap_time.set_length(id, "IDEAL", 7))
        "your talk would be 2 min over its time"
      }
      2 => {
        for n in 1..=40 { ann.send(Server.talks.set_recap(id, "lemma {n}", true)) }
        "your talk would be 200 min over its time"
      }
      3 => {
        _ = ann.send(Server.talks.revise(id, Edit.of(first, Outline {
          ..first,
          explains: ["IDEAL"],
        })))

        "your talk now explains “ideal”"
      }
      else => {
        ann.send(Server.talks.set_recap(id, "ideal", each(true, false)))
        ann.send(Server.recap_time.set_ruled_out(id, "IDEAL", true))
        "you've ruled out “ideal”"
      }
    }

    before = seen_by(ann, id)
    expect ann.send(Server.recap_time.take_suggestion(id, ["ring", "ideal"])) fails e
      and e.message == "Nothing was added, since {reason}."
    expect seen_by(ann, id) == before
  })
}

test "of two devices that take different suggestions at once, one adds all of its own" {
  play(() => {
    (ann, _) = invited("ann")
    id = ann.send(Server.talks.propose(Outline { title: "Modules" }))
    shown: List<IdeaList> = [["ring", "ideal"], ["ring", "field"]]
    replies = simulate(only: [], () => tasks.map_index(2, i => {
      ann.post_call(Server.recap_time.take_suggestion(id, shown[i]))
    }))

    winner = replies.find_where(reply => reply.status() == 200) else panic("one is saved")
    expect replies[1 - winner].contains("over its time")
    expect seen_by(ann, id).recaps == shown[winner]
  })
}

test "a length and a ruling that are set at once are both kept" {
  play(() => {
    (ann, _) = invited("ann")
    id = ann.send(Server.talks.propose(Outline { title: "Modules" }))
    _ = simulate(only: [], () => tasks.map_index(2, i => if i == 0 {
      ann.post_call(Server.recap_time.set_length(id, "ring", 8))
    } else {
      ann.post_call(Server.recap_time.set_ruled_out(id, "ring", true))
    }))

    expect seen_by(ann, id).preferences
      == [plan.Preference { idea: "ring", length: 8, is_ruled_out: true }]
  })
}

test "the server refuses minutes and lengths that are out of range" {
  play(() => {
    (ann, _) = invited("ann")
    id = ann.send(Server.talks.propose(Outline { title: "Modules" }))
    (route, arguments, status) = each(
      ("set_minutes", `"minutes": 30`, 200),
      ("set_minutes", `"minutes": 31`, 400),
      ("set_minutes", `"minutes": -1`, 400),
      ("set_length", `"idea": "ring", "length": 1`, 200),
      ("set_length", `"idea": "ring", "length": 0`, 400),
      ("set_length", `"idea": "ring", "length": 31`, 400),
    )

    reply = ann.with_header("idempotency-key", "k1")
      .post("/_calls/recap_time/{route}", "\{\"id\": \"{id}\", {arguments}}")
    expect reply.status() == status
  })
}
