// Every figure here was worked out by hand from the term in sample_term.tests.
import test_tabs { css }
import server/scenarios { becomes_true, wait }
import ../share/outline { Outline, Title }
import ./absences
import ./helpers/dates { arrange_as, march }
import ./helpers/screens { counts, open_talk }
import ./main { play }
import ./sample_term { sample_term }
import ./schedule
import ./talks

with scenarios, test_tabs

test "a speaker sees their assumed ideas ranked, with who missed each" {
  play(() => {
    term = sample_term()
    tab = open_talk(term.dani, term.noetherian_rings)
    expect counts(tab, "ranked") == [
      "Prime ideal: 2 of 4 won’t have heard it",
      "Ideal: 2 of 4 won’t have heard it",
      "Local ring: 1 of 4 won’t have heard it",
      "Module: Nobody has missed it",
    ]
    both = "Caro Ibáñez and Eze Medina"
    expect tab.texts(css("#ranked .who")) == [both, both, "Eze Medina"]
    expect tab.texts(css("#ranked .origin"))[1..]
      == ["Explained on Mar 4", "Explained on Mar 18", "Explained on Mar 11"]
    expect tab.count(css("#ranked .seats i")) == 16 and tab.count(css("#ranked .seats .lost")) == 5
    expect tab.texts(css("#room p"))
      == ["Ana Ferreyra, Caro Ibáñez, Eze Medina, and Olga Villamayor", "Away: Beto Quiroga"]
    expect counts(tab, "extras") == ["Quotient ring: 2 of 4 won’t have heard it"]
    expect tab.count(css("#unexplained")) == 0
  })
}

test "a recap does for the later speakers what it was shown to, and can be taken back" {
  play(() => {
    term = sample_term()
    caro = open_talk(term.caro, term.localization)
    ana = open_talk(term.ana, term.nullstellensatz)
    expect caro.texts(css("#ranked .later a")) == ["Noetherian rings", "The Nullstellensatz"]
    foretold: List<Text> = ["2 → 1 won’t have heard it", "3 → 1 won’t have heard it"]
    expect caro.texts(css("#ranked .change")) == foretold
    expect caro.is_visible("A recap here would also help 2 later talks")
    expect caro.attribute(css("#ranked .later li:last-child .change"), "data-tip")
      == "The recap reaches Caro Ibáñez and Dani Rossi"
    expect caro.count(css("[data-idea=Module] .no-help")) == 1 and caro.count(css(".no-help")) == 1
    expect counts(ana, "ranked")[0] == "Prime ideal: 3 of 5 won’t have heard it"

    caro.click("Recap Prime ideal")
    expect caro.is_visible("This recap also helps 2 later talks")
    expect caro.texts(css("#ranked .change")) == foretold
    expect becomes_true(
      5s,
      () => counts(ana, "ranked") == [
        "Quotient ring: 3 of 5 won’t have heard it",
        "Noetherian ring: 1 of 5 won’t have heard it",
        "Prime ideal: 1 of 5 won’t have heard it",
      ],
    )
    expect ana.is_visible("Explained on Mar 4 · Recapped on Mar 18")

    caro.click("Recap Prime ideal")
    expect becomes_true(
      5s,
      () => counts(ana, "ranked")[0] == "Prime ideal: 3 of 5 won’t have heard it",
    )
  })
}

test "a recap lists the nearest three talks that it helps, and marks one that has its own" {
  play(() => {
    term = sample_term()
    extra = [1, 2].map(n => term.beto.send(Server.talks.propose(Outline {
      title: Title.of("Spectra {n}") else never,
      assumes: ["Prime ideal"],
    })))

    term.olga.send(Server.schedule.add_weeks(march(18), 6))
    arrange_as(term.olga, [
      term.localization,
      term.noetherian_rings,
      term.primary_decomposition,
      term.nullstellensatz,
      extra[0],
      extra[1],
    ])
    tab = open_talk(term.caro, term.localization)
    (links, button) = (css("[data-idea='Prime ideal'] .later a"), css(".later button"))
    nearest: List<Text> = ["Noetherian rings", "Primary decomposition", "The Nullstellensatz"]
    expect tab.is_visible("A recap here would also help 5 later talks")
    expect tab.texts(links) == nearest and tab.count(css(".later .badge")) == 0
    tab.click("and 2 more")
    expect tab.texts(links) == nearest + ["Spectra 1", "Spectra 2"]
    tab.click("Show fewer")
    expect tab.texts(links) == nearest

    // Everyone hears this recap, so the talks after it have nothing left to gain.
    term.ana.send(Server.talks.set_recap(term.nullstellensatz, "prime ideal", true))
    wait(5s)
    expect tab.texts(links) == nearest and tab.count(button) == 0
    expect tab.texts(css(".later li:has(.badge) :is(a, .badge)"))
      == ["The Nullstellensatz", "Recaps it already"]
  })
}

test "an idea that nobody has explained is flagged apart, with the reason" {
  play(() => {
    term = sample_term()
    caro = open_talk(term.caro, term.localization)
    expect counts(caro, "unexplained") == ["Universal property: 4 of 4 won’t have heard it"]
    expect caro.texts(css("#unexplained .origin")) == ["No talk explains it"]

    ana = open_talk(term.ana, term.nullstellensatz)
    expect ana.texts(css("#unexplained .origin"))
      == ["Explained in “Primary decomposition”, which has no week yet"]
    arrange_as(term.olga, [
      term.localization,
      term.noetherian_rings,
      term.nullstellensatz,
      term.primary_decomposition,
    ])
    expect becomes_true(5s, () => ana.is_visible("Not explained until Apr 8"))
    arrange_as(term.olga, [
      term.localization,
      term.noetherian_rings,
      term.primary_decomposition,
      term.nullstellensatz,
    ])
    expect becomes_true(5s, () => counts(ana, "ranked").has("Radical: Nobody has missed it"))
  })
}

test "others can read a talk's list, but are offered no recap buttons" {
  play(() => {
    term = sample_term()
    term.caro.send(Server.talks.set_recap(term.localization, "module", true))
    tab = open_talk(term.olga, term.localization)
    expect tab.count(css(".need")) == 6 and tab.count(css(".need button")) == 0
    expect tab.texts(css(".recapped h3")) == ["Module"]
  })
}

test "a talk says when its speaker is away, it has no week, it's been given, or it's gone" {
  play(() => {
    term = sample_term()
    term.caro.send(Server.absences.set_away(march(18), true))
    tab = open_talk(term.olga, term.localization)
    expect tab.has_text(css(".alert"), "Caro Ibáñez is marked as away that week")
    tab.visit("/talks/{term.primary_decomposition}")
    expect tab.is_visible("No week yet") and tab.count(css(".need")) == 0
    tab.visit("/talks/{term.rings_and_ideals}")
    expect tab.has_text(css(".alert"), "This talk has been given.")
    tab.visit("/talks/nothing")
    expect tab.is_visible("That talk has been deleted.")
  })
}

test "a recap is added once if its reply is lost" {
  play(() => {
    term = sample_term()
    tab = open_talk(term.caro, term.localization)
    tab.set_network(:lost_reply(1))
    tab.click("Recap Module")
    wait(45s)
    expect tab.texts(css(".recapped h3")) == ["Module"]
  })
}

test "hearing about k doesn't count as having heard about its closure" {
  play(() => {
    term = sample_term()
    fields = term.ana.send(Server.talks.propose(Outline { title: "Fields", explains: ["k"] }))
    points =
      term.caro.send(Server.talks.propose(Outline { title: "Points", assumes: ["k\u{304}"] }))
    arrange_as(term.olga, [fields, none, points, none])
    tab = term.caro.open_tab("/talks/{points}")
    expect counts(tab, "unexplained") == ["k\u{304}: 5 of 5 won’t have heard it"]
  })
}

test "whom a recap reaches can be found out without a mouse" {
  play(() => {
    term = sample_term()
    tab = open_talk(term.caro, term.localization)
    tab.press_in(css("#ranked .later li:last-child a"), "tab")
    expect tab.is_focused(css("#ranked .later li:last-child .change"))
    expect becomes_true(2s, () => tab.is_visible("The recap reaches Caro Ibáñez and Dani Rossi"))
  })
}
