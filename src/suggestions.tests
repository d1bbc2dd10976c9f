// The suggestions for the term in sample_term.tests. Every figure was worked out by hand.
import calls { Edit }
import test_tabs { css }
import server/scenarios { wait }
import ../share/outline { Outline }
import ./absences
import ./helpers/dates { march }
import ./helpers/screens {
  carry, counts, enter, expect_gaps, expect_suggested, open_talk, time_used,
}
import ./main { play }
import ./recap_time
import ./sample_term { sample_term }
import ./talks

with scenarios, test_tabs

const no_time = "None, since this talk has no minutes left."

test "the plan shows each talk's suggestion, and the gaps with and without them" {
  play(() => {
    term = sample_term()
    expect_gaps(term, 24, 11)
    tab = term.olga.open_tab("/")
    expect tab.texts(css(".suggested")) == [
      "Suggested: Prime ideal and Module",
      "Suggested: Ideal and Prime ideal",
      "Suggested: Quotient ring and Noetherian ring",
    ]

    term.caro.send(Server.recap_time.set_minutes(term.localization, 0))
    term.dani.send(Server.absences.set_away(march(25), true))
    wait(5s)
    expect tab.texts(css(".suggested"))
      == ["No recap is suggested", "Suggested: Prime ideal and Quotient ring"]
  })
}

test "each coming talk is suggested what fits, as though the earlier suggestions were taken" {
  play(() => {
    term = sample_term()
    expect_suggested(open_talk(term.caro, term.localization), ["Prime ideal", "Module"], 10, 2, 3)
    ana = open_talk(term.ana, term.nullstellensatz)
    expect_suggested(ana, ["Quotient ring", "Noetherian ring"], 10, 4, 0)
    expect ana.texts(css(".suggested-earlier"))
      == ["A recap of it is suggested for “Localization” and “Noetherian rings”"]

    dani = open_talk(term.dani, term.noetherian_rings)
    expect_suggested(dani, ["Ideal", "Prime ideal"], 10, 3, 1)
    expect counts(dani, "ranked")[0] == "Prime ideal: 2 of 4 won’t have heard it"
    for idea in ["Prime ideal", "Module"] {
      expect dani.texts(css("[data-idea='{idea}'] .suggested-earlier"))
        == ["A recap of it is suggested for “Localization”"]
    }

    expect dani.count(css(".suggested-earlier")) == 2
    for talk in [term.modules, term.primary_decomposition] {
      expect open_talk(term.eze, talk).count(css("#suggestion")) == 0
    }
  })
}

test "each speaker takes their own suggestion with one click, and nobody else can" {
  play(() => {
    term = sample_term()
    olga = open_talk(term.olga, term.localization)
    expect_suggested(olga, ["Prime ideal", "Module"], 10, 2, 3)
    expect olga.count(css("#suggestion button, #time input")) == 0

    for (speaker, talk, gaps) in [
      (term.caro, term.localization, 19),
      (term.dani, term.noetherian_rings, 15),
      (term.ana, term.nullstellensatz, 11),
    ] {
      tab = open_talk(speaker, talk)
      shown = tab.texts(css("#suggestion strong"))
      tab.click("Add these recaps")
      expect tab.texts(css(".recapped h3")).sorted() == shown.sorted()
      expect time_used(tab) == ["10 of 10 minutes used"] and tab.is_visible(no_time)
      expect_gaps(term, gaps, 11)
    }
  })
}

test "a suggestion is taken once if the reply is lost" {
  play(() => {
    term = sample_term()
    tab = open_talk(term.caro, term.localization)
    tab.set_network(:lost_reply(1))
    tab.click("Add these recaps")
    wait(45s)
    expect time_used(tab) == ["10 of 10 minutes used"]
      and not tab.screen().contains("Nothing was added")
  })
}

test "a longer recap changes what fits, in that talk alone" {
  play(() => {
    term = sample_term()
    caro = open_talk(term.caro, term.localization)
    caro.click("Lengths and rulings")
    enter(caro, "Minutes for Prime ideal", "8")
    expect_suggested(caro, ["Module", "Exact sequence"], 10, 2, 0)
    dani = open_talk(term.dani, term.noetherian_rings)
    expect_suggested(dani, ["Ideal", "Prime ideal"], 10, 4, 3)

    enter(caro, "Minutes available", "13")
    expect_suggested(caro, ["Prime ideal", "Module"], 13, 2, 3)
    expect caro.texts(css("#suggestion .length")) == ["8 min", "5 min"]
    enter(caro, "Minutes available", "9")
    expect_suggested(caro, ["Prime ideal"], 8, 1, 3)
    expect_gaps(term, 24, 12)
    enter(caro, "Minutes available", "0")
    expect caro.is_visible(no_time)
    expect_gaps(term, 24, 13)
  })
}

test "a shorter recap wins a tie, and spare minutes go to the later talks" {
  play(() => {
    term = sample_term()
    caro = open_talk(term.caro, term.localization)
    caro.click("Lengths and rulings")
    enter(caro, "Minutes for Exact sequence", "4")
    expect_suggested(caro, ["Prime ideal", "Exact sequence"], 9, 2, 3)
    enter(caro, "Minutes available", "20")
    expect_suggested(caro, ["Prime ideal", "Quotient ring", "Module", "Exact sequence"], 19, 3, 5)
    expect_gaps(term, 24, 10)
  })
}

test "an idea that's ruled out stays so however it's spelled, until it's ruled back in" {
  play(() => {
    term = sample_term()
    (dani, ana) =
      (open_talk(term.dani, term.noetherian_rings), open_talk(term.ana, term.nullstellensatz))
    ranking = counts(dani, "ranked")
    dani.click("Don’t suggest Prime ideal")
    wait(5s)
    expect_suggested(dani, ["Ideal", "Local ring"], 10, 3, 0)
    expect_suggested(ana, ["Prime ideal", "Quotient ring"], 10, 4, 0)
    expect counts(dani, "ranked") == ranking
    expect_gaps(term, 24, 12)

    id = term.noetherian_rings
    saved = term.dani.send(Server.talks.outline_of(id))
    respelled = Outline { ..saved, assumes: ["Module", "prime  IDEAL", "Local ring", "Ideal"] }
    _ = term.dani.send(Server.talks.revise(id, Edit.of(saved, respelled)))
    wait(5s)
    expect_suggested(dani, ["Ideal", "Local ring"], 10, 3, 0)

    dani.click("Lengths and rulings")
    dani.click("Rule out Prime ideal")
    wait(5s)
    expect_suggested(dani, ["Ideal", "Prime ideal"], 10, 3, 1)
    expect_suggested(ana, ["Quotient ring", "Noetherian ring"], 10, 4, 0)
    expect_gaps(term, 24, 11)
  })
}

test "a suggestion on a stale screen is refused once the talk is over its time" {
  play(() => {
    term = sample_term()
    tab = open_talk(term.caro, term.localization)
    tab.set_network(:late_request(5s))
    tab.click("Add these recaps")
    for idea in ["Module", "Exact sequence", "Universal property"] {
      term.caro.send(Server.talks.set_recap(term.localization, idea, true))
    }

    tab.set_network(:ok)
    wait(20s)
    expect tab.screen()
      .contains("Nothing was added, since your talk would be 10 min over its time.")
    expect time_used(tab) == ["15 of 10 minutes used", "5 minutes over"] and tab.is_visible(no_time)
    expect tab.texts(css(".recapped h3")) == ["Module", "Exact sequence", "Universal property"]
    expect_gaps(term, 18, 7)
  })
}

test "a talk that's off has no suggestion, and the later ones don't count on it" {
  play(() => {
    term = sample_term()
    term.caro.send(Server.absences.set_away(march(18), true))
    expect open_talk(term.caro, term.localization).count(css("#suggestion")) == 0
    dani = open_talk(term.dani, term.noetherian_rings)
    expect_suggested(dani, ["Ideal", "Prime ideal"], 10, 4, 3)
    expect dani.count(css(".suggested-earlier, #suggestion small")) == 0
    expect_gaps(term, 27, 16)
  })
}

test "an order's preview promises what the suggestions do once it's saved" {
  play(() => {
    term = sample_term()
    term.caro.send(Server.absences.set_away(march(18), true))
    tab = term.olga.open_tab("/order")
    expect tab.texts(css(".tally :is(strong, .promised)"))
      == ["27 gaps in this order", "16 if all suggestions are taken"]
    carry(tab, "Open week", ["up", "up"])
    expect tab.texts(css(".tally :is(strong, .promised)"))
      == ["24 gaps in this order", "10 if all suggestions are taken"]
    expect_gaps(term, 27, 16)

    tab.click("Save order")
    expect_gaps(term, 24, 10)
    expect_suggested(open_talk(term.caro, term.localization), ["Prime ideal", "Module"], 10, 3, 5)
    dani = open_talk(term.dani, term.noetherian_rings)
    expect_suggested(dani, ["Ideal", "Local ring"], 10, 3, 0)
    expect_suggested(open_talk(term.ana, term.nullstellensatz), ["Quotient ring"], 5, 3, 0)
  })
}
