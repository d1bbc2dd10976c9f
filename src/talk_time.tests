// The fields for a talk's minutes, lengths and rulings, on the term in sample_term.tests.
import test_tabs { css }
import server/scenarios { wait }
import ./helpers/screens { enter, open_talk, time_used }
import ./main { play }
import ./overview
import ./recap_time
import ./sample_term { sample_term }

with scenarios, test_tabs

test "every member sees a talk's minutes, and by how much it's over" {
  play(() => {
    term = sample_term()
    path = "/talks/{term.localization}"
    (caro, olga) = (term.caro.open_tab(path), term.olga.open_tab(path))
    expect time_used(caro) == ["0 of 10 minutes used"]

    caro.click("Recap Module")
    caro.click("Recap Prime ideal")
    expect time_used(caro) == ["10 of 10 minutes used"]
    caro.click("Lengths and rulings")
    enter(caro, "Minutes for Module", "6")
    expect time_used(caro) == ["11 of 10 minutes used", "1 minute over"]
    enter(caro, "Minutes available", "4")
    caro.click("Rule out Module")

    wait(5s)
    expect time_used(olga) == ["11 of 4 minutes used", "7 minutes over"]
    expect olga.is_visible("Ruled out of the suggestions: Module")
    expect olga.texts(css(".recapped h3")) == ["Module", "Prime ideal"]
    expect olga.count(css("#time :is(input, button)")) == 0

    olga.visit("/")
    expect olga.texts(css("#coming :is(.used, .over)"))
      == ["11 of 4 minutes used", "7 minutes over", "0 of 10 minutes used", "0 of 10 minutes used"]
    expect olga.count(css("#past .used")) == 2 and olga.count(css("#unscheduled .used")) == 1
  })
}

test "a number that's out of range is refused, with the reason" {
  play(() => {
    term = sample_term()
    before = term.caro.send(Server.overview.plan())
    tab = open_talk(term.caro, term.localization)
    tab.click("Lengths and rulings")
    (label, typed, reason) = each(
      ("Minutes available", "31", "Allow from 0 to 30 whole minutes for recaps."),
      ("Minutes available", "2.5", "Allow from 0 to 30 whole minutes for recaps."),
      ("Minutes for Module", "0", "A recap takes from 1 to 30 whole minutes."),
      ("Minutes for Module", "", "A recap takes from 1 to 30 whole minutes."),
    )

    enter(tab, label, typed)
    expect tab.screen().contains(reason) and tab.value(label) != typed
    expect term.caro.send(Server.overview.plan()) == before
  })
}

test "each idea that could be suggested, or that has a length or a ruling, can be set" {
  play(() => {
    term = sample_term()
    term.caro.send(Server.recap_time.set_length(term.localization, "Sheaf", 9))
    tab = open_talk(term.caro, term.localization)
    tab.click("Lengths and rulings")
    expect tab.texts(css("#time .idea")) == [
      "Module", "Prime ideal", "Exact sequence", "Universal property", "Ideal", "Quotient ring",
      "Sheaf",
    ]
    expect tab.value("Minutes for Sheaf") == "9" and tab.value("Minutes for Ideal") == "5"
    tab.type("Find an idea", "quot")
    wait(1s)
    expect tab.texts(css("#time .idea")) == ["Quotient ring"]

    eze = open_talk(term.eze, term.primary_decomposition)  // This talk has no week.
    enter(eze, "Minutes available", "30")
    eze.click("Lengths and rulings")
    expect eze.texts(css("#time .idea")) == ["Prime ideal"]
    expect time_used(eze) == ["0 of 30 minutes used"]
  })
}

test "a length and a ruling show at once, and go back if they can't be saved" {
  play(() => {
    term = sample_term()
    tab = open_talk(term.caro, term.localization)
    tab.click("Lengths and rulings")
    tab.set_network(:offline)
    enter(tab, "Minutes for Module", "8")
    tab.click("Rule out Ideal")
    expect tab.value("Minutes for Module") == "8" and tab.value("Minutes for Ideal") == "5"
    expect tab.is_checked("Rule out Ideal") and not tab.is_checked("Rule out Module")
    wait(2m)
    expect tab.value("Minutes for Module") == "5" and not tab.is_checked("Rule out Ideal")
  })
}
