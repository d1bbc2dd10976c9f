import calls { Edit }
import test_tabs { css }
import server/scenarios
import ../share/about { About }
import ./helpers/accounts { signed_in }
import ./helpers/screens { expect_gaps, open_talk, time_used }
import ./main { play }
import ./sample_term { sample_term }
import ./seminar
import ./talks

with scenarios, test_tabs

test "an organizer sets up a new seminar" {
  play(() => {
    tab = signed_in("admin").open_tab("/")
    expect tab.texts(css("h1")) == ["Algebra seminar"]
    tab.click("Add weeks")
    tab.type("First date", "2027-03-18")
    tab.type("Number of weeks", "0")
    tab.click("Add")
    expect tab.is_visible("Add from 1 to 52 weeks at a time.")
    tab.type("Number of weeks", "3")
    tab.click("Add")
    expect tab.texts(css(".calendar time b")) == ["18", "25", "1"]
    expect tab.value("First date") == "2027-04-08"

    tab.type("Name", "Álgebra conmutativa")
    tab.type("Time and place", "Jueves 14 h, Pabellón I")
    tab.click("Save")
    tab.click("Plan")
    expect tab.texts(css("main hgroup > *")) == ["Álgebra conmutativa", "Jueves 14 h, Pabellón I"]
  })
}

test "a talk that didn't take place teaches nobody once it's corrected" {
  play(() => {
    term = sample_term()
    tab = term.olga.open_tab("/weeks")
    expect tab.count(css(".calendar button", text: "Correct")) == 2
    tab.click("Correct Mar 11")
    tab.type("Which talk was given?", "No talk")
    tab.click("Save correction")
    caro = open_talk(term.caro, term.localization)
    expect caro.texts(css("#unexplained h3")) == ["Module", "Exact sequence", "Universal property"]

    tab.click("Correct Mar 11")
    tab.type("Which talk was given?", "Primary decomposition")
    tab.click("Save correction")
    expect tab.texts(css(".calendar .title"))[..2] == ["Rings and ideals", "Primary decomposition"]
  })
}

test "removing a week asks first, and its talk then waits for another" {
  play(() => {
    tab = sample_term().olga.open_tab("/weeks")
    tab.click("Remove Mar 18")
    expect tab.is_visible("“Localization” will go back to waiting for a week.")
    tab.click("Remove")
    tab.click("Plan")
    expect tab.texts(css("#unscheduled a")) == ["Localization", "Primary decomposition"]
  })
}

test "a talk whose week is removed keeps its recaps, and teaches nobody" {
  play(() => {
    term = sample_term()
    term.dani.send(Server.talks.set_recap(term.noetherian_rings, "Ideal", true))
    olga = term.olga.open_tab("/weeks")
    olga.click("Remove Mar 25")
    olga.click("Remove")

    dani = open_talk(term.dani, term.noetherian_rings)
    expect dani.texts(css("section:last-child", showing: "Recaps")) == ["Recaps Ideal"]
    expect dani.texts(css("main button")) == ["Lengths and rulings"]
    expect time_used(dani) == ["5 of 10 minutes used"]
    ana = open_talk(term.ana, term.nullstellensatz)
    expect ana.texts(css("#unexplained [data-idea='Noetherian ring'] .origin"))
      == ["Explained in “Noetherian rings”, which has no week yet"]
    expect_gaps(term, 23, 15)
  })
}

test "a member can't set the weeks or name the seminar" {
  play(() => {
    ana = sample_term().ana
    expect ana.open_tab("/weeks").is_visible("Only an organizer can set the weeks.")
    expect ana.send(Server.seminar.describe(Edit.of(About {}, About { name: "Mine" }))) fails e
      and e.message == "Only an organizer can do that."
  })
}

test "a week that was added to the wrong year can be told apart" {
  play(() => {
    tab = signed_in("admin").open_tab("/weeks")
    tab.type("First date", "2028-03-18")
    tab.click("Add")
    expect tab.texts(css(".calendar div > small")) == ["Saturday, March 18, 2028"]
  })
}
