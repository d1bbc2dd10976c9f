import test_tabs { css }
import server/scenarios { kill, start }
import ./main { play }
import ./people { invited }

with scenarios

test "a talk is proposed once, even if it's sent again after a restart" with test_tabs {
  play(() => {
    (ann, _) = invited("ann")
    same_call = ann.with_header("idempotency-key", "k1")
    id = same_call.send(Server.talks.propose(Outline { title: "Rings" }))
    kill()
    start([])
    expect same_call.send(Server.talks.propose(Outline { title: "Rings" })) == id
    expect ann.open_tab("/").texts(css("li")) == ["Rings (ann)"]
  })
}
