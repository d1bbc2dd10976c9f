// Which weeks someone counts as having missed before they were let in.
import test_tabs { css }
import server/scenarios { wait }
import ./absences
import ./account { joined }
import ./main { play }
import ./overview
import ./people { id_of }
import ./sample_term { Term, sample_term }
import ./schedule { march }

with scenarios, test_tabs

// What "Noetherian rings" says of Local ring, which is explained on Mar 18.
fn local_ring(term: Term) -> List<Text> {
  tab = term.dani.open_tab("/talks/{term.talk_ids[3]}")
  shown = tab.texts(css("[data-idea='Local ring'] :is(.count, .who)"))
  tab.close()  // An open tab would go on asking for changes through the days that follow.
  shown
}

test "someone who waits to be let in misses those weeks, until they say otherwise" {
  play(() => {
    (term, zed) = (sample_term(), joined("zed"))
    wait(168h)  // It's the 22nd.
    term.olga.send(Server.people.set_role(id_of(term.olga, "zed"), :member))
    expect local_ring(term) == ["2 of 5 won’t have heard it", "Eze Medina and zed"]
    zed.send(Server.absences.set_away(march(18), false))
    expect local_ring(term) == ["1 of 5 won’t have heard it", "Eze Medina"]
  })
}

test "someone is there on the day that they're let in, and through a later wait" {
  play(() => {
    (term, _) = (sample_term(), joined("zed"))
    id = id_of(term.olga, "zed")
    wait(72h)  // It's the 18th.
    term.olga.send(Server.people.set_role(id, :member))
    expect local_ring(term) == ["1 of 5 won’t have heard it", "Eze Medina"]

    wait(120h)  // It's the 23rd.
    term.olga.send(Server.people.set_role(id, :waiting))
    wait(144h)  // It's the 29th.
    term.olga.send(Server.people.set_role(id, :member))
    missed = term.olga.send(Server.overview.plan()).weeks.filter(week => week.away.has(id))
    expect missed.map(week => week.date) == [march(4), march(11)]
  })
}
