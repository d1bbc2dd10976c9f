// Talks that can't be given. Every figure here was worked out by hand from the term in
// sample_term.tests.
import test_tabs { css }
import server/scenarios { TestClient, wait }
import ../share/briefing
import ../share/outline { Outline }
import ./absences
import ./helpers/accounts { id_of }
import ./helpers/dates { arrange_as, march }
import ./helpers/screens { carry, counts, expect_gaps, open_talk, rows }
import ./main { play }
import ./overview
import ./people
import ./sample_term { Term, sample_term }
import ./talks

with scenarios, test_tabs

const localization_is_off = "“Localization” is off, and no other earlier talk explains it"

fn gaps(term: Term) -> Int { briefing.coming_gaps(term.olga.send(Server.overview.plan())) }

fn tick(member: TestClient, day: Int, is_away: Bool = true) {
  member.send(Server.absences.set_away(march(day), is_away))
}

fn disable(term: Term, name: Str, is_disabled: Bool = true) {
  term.olga.send(Server.people.set_disabled(id_of(term.olga, name), is_disabled))
}

test "a talk explains nothing while its speaker is away that week" {
  play(() => {
    term = sample_term()
    (tab, eze) = (open_talk(term.olga, term.noetherian_rings), term.eze.open_tab("/"))
    before = (tab.screen(), eze.screen())

    tick(term.caro, 18)
    wait(5s)
    expect counts(tab, "ranked") == [
      "Prime ideal: 2 of 4 won’t have heard it",
      "Ideal: 2 of 4 won’t have heard it",
      "Module: Nobody has missed it",
    ]
    expect counts(tab, "unexplained") == ["Local ring: 4 of 4 won’t have heard it"]
    expect tab.texts(css("#unexplained .origin")) == [localization_is_off]
    expect gaps(term) == 27
    expect eze.texts(css("#catch-up strong")) == ["Prime ideal", "Ideal", "Quotient ring"]

    tick(term.caro, 18, is_away: false)
    wait(5s)
    expect (tab.screen(), eze.screen()) == before and gaps(term) == 24
  })
}

test "a talk counts again in an order that moves it to a week when its speaker is there" {
  play(() => {
    term = sample_term()
    tick(term.caro, 18)
    tab = term.olga.open_tab("/order")
    expect tab.is_visible("27 gaps in this order")
    expect tab.texts(css(".badge.off")) == ["Off: speaker is away"]
    carry(tab, "Open week", ["up", "up"])
    expect tab.count(css(".badge.off")) == 0
    expect tab.is_visible("24 gaps in this order") and tab.is_visible("27 in the saved one")

    tab.click("Save order")
    tab.visit("/talks/{term.noetherian_rings}")
    expect counts(tab, "ranked").has("Local ring: 1 of 5 won’t have heard it")
    expect tab.texts(css("[data-idea='Local ring'] .who")) == ["Beto Quiroga"]
  })
}

test "a recap in a talk that's off is still listed, but helps no later talk" {
  play(() => {
    term = sample_term()
    term.caro.send(Server.talks.set_recap(term.localization, "Prime ideal", true))
    (own, later) =
      (open_talk(term.olga, term.localization), open_talk(term.olga, term.nullstellensatz))
    expect counts(later, "ranked").has("Prime ideal: 1 of 5 won’t have heard it")
    own_ranking = counts(own, "ranked")

    tick(term.caro, 18)
    wait(5s)
    expect counts(later, "ranked").has("Prime ideal: 3 of 5 won’t have heard it")
    expect later.texts(css("[data-idea='Prime ideal'] .origin")) == ["Explained on Mar 4"]
    expect own.texts(css(".recapped h3")) == ["Prime ideal"]
      and counts(own, "ranked") == own_ranking
    expect own.count(css(".recapped .no-help")) == 1 and own.count(css(".change, #extras")) == 0
  })
}

test "a leaver's coming talk explains nothing until they return, or its date passes" {
  play(() => {
    term = sample_term()
    disable(term, "dani")
    expect counts(open_talk(term.olga, term.nullstellensatz), "unexplained")
      == ["Noetherian ring: 4 of 4 won’t have heard it", "Radical: 4 of 4 won’t have heard it"]

    if each(true, false) { disable(term, "dani", is_disabled: false) } else { wait(264h) }
    expect open_talk(term.olga, term.nullstellensatz).texts(css("#unexplained h3")) == ["Radical"]
  })
}

test "a leaver's past talk still counts" {
  play(() => {
    term = sample_term()
    disable(term, "beto")
    expect counts(open_talk(term.olga, term.localization), "ranked")
      .has("Module: 1 of 3 won’t have heard it")
  })
}

test "a past talk that its speaker missed explains nothing, even once they've left" {
  play(() => {
    term = sample_term()
    ideas = ["Module", "Exact sequence", "Universal property"]
    tick(term.beto, 11)
    expect counts(open_talk(term.olga, term.localization), "unexplained")
      == ideas.map(idea => "{idea}: 4 of 4 won’t have heard it")

    disable(term, "beto")
    expect counts(open_talk(term.olga, term.localization), "unexplained")
      == ideas.map(idea => "{idea}: 3 of 3 won’t have heard it")
  })
}

test "a talk is marked as off on the plan, the grid and its own page, even once it's past" {
  play(() => {
    term = sample_term()
    tick(term.beto, 11)
    if each(true, false) { disable(term, "beto") }
    disable(term, "dani")

    tab = term.olga.open_tab("/")
    expect tab.texts(css("#past .badge")) == ["Off: speaker is away"]
    expect tab.texts(css("#coming .off")) == ["Off: speaker has left"]
    tab.click("Modules")
    expect tab.texts(css(".alert")) == [
      "This talk is off, since Beto Quiroga is marked as away that week. Later talks can’t count on what it explains or recaps.",
    ]

    tab.visit("/talks/{term.noetherian_rings}")
    expect tab.has_text(css(".alert"), "This talk is off, since Dani Rossi is no longer a member.")
    tab.visit("/ideas")
    expect tab.texts(css("thead th"))[2..]
      == ["Mar 4", "Mar 11 (off)", "Mar 18", "Mar 25 (off)", "Apr 1", "Apr 8"]
  })
}

test "the grid counts nothing that an off talk explains or recaps, but keeps its own gaps" {
  play(() => {
    term = sample_term()
    term.caro.send(Server.talks.set_recap(term.localization, "Prime ideal", true))
    tick(term.caro, 18)
    tab = term.ana.open_tab("/ideas")
    expect rows(tab)[1] == "Prime ideal|5||||2||3" and rows(tab)[3] == "Module|1|||1|0||"
    expect rows(tab)[6] == "Local ring|4||||||"
    expect [".explained", ".recapped", ".off", ".flagged"].map(it => tab.count(css("tbody {it}")))
      == [7, 0, 2, 3]
    expect tab.attribute(css(".flagged[href$='{term.noetherian_rings}']"), "data-tip")
      == "Noetherian rings · {localization_is_off}"
  })
}

test "the first screen tells both speakers that a talk is off, and the editor gives it no date" {
  play(() => {
    term = sample_term()
    tick(term.caro, 18)
    expect term.caro.open_tab("/").texts(css(".next-talk .off")) == ["Off: speaker is away"]
    tab = term.dani.open_tab("/")
    expect tab.texts(css(".next-talk .note"))
      == ["Nobody has explained: Local ring", "Local ring: {localization_is_off}"]

    tab.visit("/propose")
    tab.type("Ideas it assumes", "local ring")
    expect tab.texts(css("[role=option]")) == ["Local ring"]
  })
}

test "a flag is only put down to the talks that are off if they come earlier, and all are" {
  play(() => {
    term = sample_term()
    again =
      term.eze.send(Server.talks.propose(Outline { title: "Germs", explains: ["Local ring"] }))
    (local, noetherian) = (term.localization, term.noetherian_rings)
    tick(term.caro, 25)
    (order, origin): (List<Text?>, Text) = each(
      (
        [again, local, noetherian, none],
        "“Germs” and “Localization” are off, and no other earlier talk explains it",
      ),
      ([none, local, again, noetherian], "Explained on Apr 1"),
      ([noetherian, local, again, none], "Not explained until Apr 1"),
      ([noetherian, local, none, none], "Explained in “Germs”, which has no week yet"),
    )

    arrange_as(term.olga, order)
    expect open_talk(term.olga, term.noetherian_rings)
        .texts(css("[data-idea='Local ring'] .origin"))
      == [origin]
  })
}

test "a flagged idea that only a later talk explains says if that talk is off" {
  play(() => {
    term = sample_term()
    tick(term.caro, 25)
    arrange_as(term.olga, [term.noetherian_rings, term.localization, none, none])
    expect open_talk(term.olga, term.noetherian_rings).texts(css("#unexplained .origin"))
      == ["Explained in “Localization”, which comes later and is off"]
  })
}

test "what only an off talk explains is neither offered, suggested, listed nor sent to be read" {
  play(() => {
    term = sample_term()
    tab = open_talk(term.caro, term.localization)
    expect tab.texts(css("#extras h3")) == ["Quotient ring", "Ideal"]

    tick(term.ana, 4)
    wait(5s)
    expect tab.count(css("#extras")) == 0
    expect tab.texts(css("#ranked h3")) == ["Module", "Exact sequence"]
    expect tab.texts(css("#suggestion strong")) == ["Module", "Exact sequence"]
    expect tab.texts(css("#unexplained h3")) == ["Prime ideal", "Universal property"]
    tab.click("Lengths and rulings")
    expect tab.texts(css("#time .idea"))
      == ["Module", "Prime ideal", "Exact sequence", "Universal property"]

    tab.visit("/")
    expect tab.count(css("#catch-up li")) == 0
    expect_gaps(term, 35, 31)
  })
}

test "a leaver who had marked their own week has left until it passes, and then was away" {
  play(() => {
    term = sample_term()
    tick(term.dani, 25)
    disable(term, "dani")
    (days_later, badge, reason) = each(
      (0, "Off: speaker has left", "Dani Rossi is no longer a member"),
      (11, "Off: speaker is away", "Dani Rossi is marked as away that week"),
    )

    wait(24h * days_later)
    tab = term.ana.open_tab("/")
    expect tab.texts(css(".weeks .off")) == [badge]
    tab.visit("/talks/{term.nullstellensatz}")
    expect tab.texts(css("#unexplained h3")) == ["Noetherian ring", "Radical"]
    tab.visit("/talks/{term.noetherian_rings}")
    expect tab.has_text(css(".alert"), reason)
    expect tab.texts(css("#room :is(h2, .muted)")) == ["4 listeners", "Away: Beto Quiroga"]
  })
}
