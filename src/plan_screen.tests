// Every figure here was worked out by hand from the term in sample_term.tests.
import calls { Edit, Seen }
import test_tabs { css }
import time { Date }
import server/scenarios { becomes_true, wait }
import ../share/outline { IdeaList, Outline }
import ../share/plan { Slot }
import ./absences
import ./helpers/accounts { id_of, invited, signed_in }
import ./helpers/dates { arrange_as, march }
import ./main { play }
import ./people
import ./sample_term { sample_term }
import ./schedule
import ./talks

with scenarios, test_tabs

test "the plan lists each week with its audience and what needs attention" {
  play(() => {
    tab = sample_term().olga.open_tab("/")
    expect tab.texts(css("#coming time b")) == ["18", "25", "1", "8"]
    expect tab.texts(css("#coming h3"))
      == ["Localization", "Noetherian rings", "The Nullstellensatz"]
    expect tab.texts(css("#coming .what p")) == [
      "Caro Ibáñez · 4 listeners",
      "Dani Rossi · 4 listeners",
      "Open week",
      "Ana Ferreyra · 5 listeners",
    ]
    expect tab.texts(css("#coming .badge")) == [
      "3 ideas need a recap", "1 idea unexplained",
      "3 ideas need a recap",
      "3 ideas need a recap", "1 idea unexplained",
    ]
    expect tab.texts(css("#past h3")) == ["Modules", "Rings and ideals"]
    expect tab.texts(css("#past .what p"))
      == ["Beto Quiroga · 4 listeners", "Ana Ferreyra · 2 listeners"]
    expect tab.texts(css("#unscheduled a")) == ["Primary decomposition"]
    expect tab.count(css(".next-talk")) == 0 and tab.count(css("#catch-up li")) == 0
  })
}

test "a speaker's next talk follows the others' absences and their own recaps" {
  play(() => {
    term = sample_term()
    ana = term.ana.open_tab("/")
    expect ana.texts(css(".next-talk h2")) == ["The Nullstellensatz"]
    expect ana.texts(css(".next-talk .idea")) == ["Prime ideal", "Quotient ring", "Noetherian ring"]
    expect ana.texts(css(".next-talk .count")) == ["missed by 3", "missed by 3", "missed by 1"]
    expect ana.is_visible("Nobody has explained: Radical")
    expect ana.count(css(".seats i")) == 15 and ana.count(css(".seats .lost")) == 7

    term.olga.open_tab("/").click("Away on Mar 25")
    term.dani.open_tab("/").click("Away on Apr 8")
    term.ana.send(Server.talks.set_recap(term.nullstellensatz, "Prime ideal", true))
    expect becomes_true(
      5s,
      () => ana.texts(css(".next-talk .idea")) == ["Noetherian ring", "Quotient ring"],
    )
    expect ana.texts(css(".next-talk .count")) == ["missed by 2", "missed by 2"]
    expect ana.texts(css("#coming .mine .badge"))
      == ["2 ideas need a recap", "1 idea unexplained", "1 recap included"]
  })
}

test "a listener is told what to read, until a recap or a correction makes it needless" {
  play(() => {
    term = sample_term()
    tab = term.eze.open_tab("/")
    expect tab.texts(css("#catch-up strong"))
      == ["Prime ideal", "Local ring", "Ideal", "Quotient ring"]
    expect tab.texts(css("#catch-up small")) == [
      "Needed on Mar 25 · Rings and ideals", "Needed on Mar 25 · Localization",
      "Needed on Mar 25 · Rings and ideals", "Needed on Apr 8 · Rings and ideals",
    ]

    term.dani.send(Server.talks.set_recap(term.noetherian_rings, "Local ring", true))
    expect becomes_true(5s, () => tab.count(css("#catch-up li")) == 3)
    wait(1s)
    tab.click("Away on Mar 4")
    expect tab.count(css("#catch-up li")) == 0 and not tab.is_checked("Away on Mar 4")
  })
}

test "a speaker is told to read what they'll have to teach" {
  play(() => {
    term = sample_term()
    tab = term.caro.open_tab("/")
    expect tab.texts(css("#catch-up li > div > *")) == [
      "Prime ideal", "Needed on Mar 18 · Rings and ideals",
      "Ideal", "Needed on Mar 25 · Rings and ideals",
      "Quotient ring", "Needed on Apr 8 · Rings and ideals",
    ]

    for idea in ["Prime ideal", "Quotient ring"] {
      term.caro.send(Server.talks.set_recap(term.localization, idea, true))
    }

    wait(5s)
    expect tab.texts(css("#catch-up li > div > *")) == [
      "Prime ideal", "Needed on Mar 18 · Rings and ideals",
      "Quotient ring", "Needed on Mar 18 · Rings and ideals",
      "Ideal", "Needed on Mar 25 · Rings and ideals",
    ]

    tab.visit("/talks/{term.localization}")
    expect tab.texts(css("#room p"))[0]
      == "Ana Ferreyra, Beto Quiroga, Dani Rossi, and Olga Villamayor"
  })
}

test "long lists begin with what's most pressing" {
  play(() => {
    term = sample_term()
    term.olga.send(Server.absences.set_away(march(11), true))
    for day in [4, 11, 18, 25] { term.eze.send(Server.absences.set_away(march(day), true)) }
    arrange_as(term.olga, [
      term.localization,
      term.noetherian_rings,
      term.primary_decomposition,
      term.nullstellensatz,
    ])
    first = term.ana.send(Server.talks.outline_of(term.nullstellensatz))
    assumes =
      IdeaList.of(first.assumes + ["Ideal", "Module", "Local ring", "Exact sequence"]) else never
    _ = term.ana.send(Server.talks.revise(term.nullstellensatz, Edit.of(first, Outline {
      ..first,
      assumes,
    })))

    ana = term.ana.open_tab("/")
    expect ana.texts(css(".next-talk .idea")) == ["Prime ideal", "Quotient ring", "Ideal"]
    expect ana.texts(css(".next-talk .note")) == ["and 4 more"]
    eze = term.eze.open_tab("/")
    expect eze.count(css("#catch-up li")) == 6
    eze.click("and 1 more")
    expect eze.count(css("#catch-up li")) == 7
  })
}

test "a speaker who marks their own week is flagged" {
  play(() => {
    tab = sample_term().caro.open_tab("/")
    tab.click("Away on Mar 18")
    expect tab.texts(css("#coming .mine .badge"))[0] == "Off: speaker is away"
  })
}

test "a speaker who has left is flagged, and no longer counts as a listener" {
  play(() => {
    term = sample_term()
    term.olga.send(Server.people.set_disabled(id_of(term.olga, "dani"), true))
    tab = term.olga.open_tab("/")
    expect tab.texts(css("#coming .what p"))[0] == "Caro Ibáñez · 3 listeners"
    expect tab.texts(css("#coming .badge"))[..2] == ["1 idea unexplained", "Off: speaker has left"]
  })
}

test "a tick shows at once, and goes back if it can't be saved" {
  play(() => {
    tab = sample_term().ana.open_tab("/")
    tab.set_network(:offline)
    tab.click("Away on Mar 25")
    expect tab.is_checked("Away on Mar 25")
    wait(1m)
    expect not tab.is_checked("Away on Mar 25")
    expect tab.has_text(css("body"), "The server can't be reached")
  })
}

test "an open screen moves a week into the past at midnight in Buenos Aires" {
  play(() => {
    term = sample_term()
    wait(89h + 59m)  // It's a minute to midnight on the 18th.
    tab = term.caro.open_tab("/")
    expect tab.texts(css("#coming .what p"))[0] == "Caro Ibáñez · 4 listeners · Today"
    expect tab.count(css(".next-talk")) == 1
    expect becomes_true(2m, () => tab.texts(css("#past h3"))[0] == "Localization")
    expect tab.count(css(".next-talk")) == 0
  })
}

test "a new seminar says what happens next" {
  play(() => {
    expect signed_in("admin").open_tab("/").has_text(css(".empty"), "No weeks are planned yet.")
  })
}

test "in a term that began before the app did, nobody is sent to read their own talk" {
  play(() => {
    (admin, (ann, _)) = (signed_in("admin"), invited("ann"))
    rings = ann.send(Server.talks.propose(Outline { title: "Rings", explains: ["Ideal"] }))
    modules = admin.send(Server.talks.propose(Outline { title: "Modules", assumes: ["Ideal"] }))
    past = Slot { date: Date { year: 2027, month: 2, day: 25 }, talk_id: none }
    admin.send(Server.schedule.add_weeks(past.date, 2))
    admin.send(Server.schedule.correct(Seen.of(past), rings))
    arrange_as(admin, [modules])

    tab = ann.open_tab("/")
    expect tab.texts(css("#catch-up strong")).is_empty() and not tab.is_checked("Away on Feb 25")
    expect tab.texts(css("#coming .badge")) == ["No recap needed"]
  })
}
