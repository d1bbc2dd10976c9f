// The weeks' dates, on the term in sample_term.tests. Every figure was worked out by hand.
import calls { Seen }
import test_tabs { BrowserTab, css }
import server/scenarios { kill, start, wait }
import ../share/plan { Plan }
import ./absences
import ./helpers/dates { arrange_as, march, slots_of }
import ./helpers/screens { expect_gaps, expect_suggested, open_talk, time_used }
import ./main { play }
import ./overview
import ./recap_time
import ./sample_term { Term, sample_term }
import ./schedule
import ./talks

with scenarios, test_tabs

fn change(tab: BrowserTab, week: Str, date: Str) {
  tab.click("Change date of {week}")
  save(tab, date)
}

// These targets are the same in either language.
fn save(tab: BrowserTab, date: Str) {
  tab.type(css("dialog [name=date]"), date)
  tab.click(css("dialog .primary"))
}

fn is_asking(tab: BrowserTab) -> Bool { tab.count(css("dialog form")) > 0 }
fn days(tab: BrowserTab) -> Text { tab.texts(css(".calendar time b")).join(" ") }
fn coming_titles(tab: BrowserTab) -> List<Text> { tab.texts(css(".calendar .title"))[2..] }
fn plan_of(term: Term) -> Plan { term.olga.send(Server.overview.plan()) }

test "a week takes its talk to the new date, and is still there after a restart" {
  play(() => {
    term = sample_term()
    olga = term.olga.open_tab("/weeks")
    change(olga, "Apr 8", "2027-04-09")
    expect olga.is_visible("That week is now on Friday, April 9, 2027.") and not is_asking(olga)
    if each(false, true) {
      kill()
      start([])
      olga.reload()
    }

    expect days(olga) == "4 11 18 25 1 9"
    ana = open_talk(term.ana, term.nullstellensatz)
    expect ana.texts(css(".when, #room h2")) == ["Friday, April 9, 2027", "5 listeners"]
    expect_gaps(term, 24, 11)
    expect term.caro.open_tab("/").texts(css("#catch-up li", showing: "Quotient ring"))
      == ["Quotient ring Needed on Apr 9 · Rings and ideals"]
  })
}

test "a talk keeps its minutes, recaps, lengths and rulings on the new date" {
  play(() => {
    term = sample_term()
    id = term.nullstellensatz
    term.ana.send(Server.recap_time.set_minutes(id, 15))
    term.ana.send(Server.talks.set_recap(id, "Quotient ring", true))
    term.ana.send(Server.recap_time.set_length(id, "Quotient ring", 8))
    term.ana.send(Server.recap_time.set_ruled_out(id, "Noetherian ring", true))
    expect_gaps(term, 21, 12)

    change(term.olga.open_tab("/weeks"), "Apr 8", "2027-04-15")
    ana = open_talk(term.ana, term.nullstellensatz)
    expect ana.texts(css(".when")) == ["Thursday, April 15, 2027"]
    expect time_used(ana) == ["8 of 15 minutes used"]
    ana.click("Lengths and rulings")
    expect ana.is_checked("Rule out Noetherian ring")
    expect_gaps(term, 21, 12)
  })
}

test "flags and suggestions follow a week that passes others, and come back with it" {
  play(() => {
    term = sample_term()
    (olga, at_first) = (term.olga.open_tab("/weeks"), plan_of(term))
    change(olga, "Apr 8", "2027-03-23")
    expect coming_titles(olga)
      == ["Localization", "The Nullstellensatz", "Noetherian rings", "No talk"]
    ana = open_talk(term.ana, term.nullstellensatz)
    expect ana.texts(css("#unexplained h3")) == ["Noetherian ring", "Radical"]
    expect_suggested(ana, ["Prime ideal", "Quotient ring"], 10, 4, 1)
    dani = open_talk(term.dani, term.noetherian_rings)
    expect_suggested(dani, ["Ideal", "Local ring"], 10, 3, 0)
    expect_gaps(term, 28, 15)

    change(olga, "Mar 23", "2027-04-08")
    expect plan_of(term) == at_first
    expect_gaps(term, 24, 11)
  })
}

test "an open week stays open, a week's own date changes nothing, and today is allowed" {
  play(() => {
    term = sample_term()
    olga = term.olga.open_tab("/weeks")
    change(olga, "Apr 1", "2027-04-15")
    expect days(olga) == "4 11 18 25 8 15" and coming_titles(olga)[3] == "No talk"

    before = plan_of(term)
    change(olga, "Apr 8", "2027-04-08")
    expect plan_of(term) == before and not is_asking(olga)
    expect not olga.screen().contains("is now on Thursday, April 8")

    change(olga, "Apr 8", "2027-03-15")
    expect days(olga) == "4 11 15 18 25 15" and olga.is_visible("Change date of Mar 15")
    expect term.beto.open_tab("/").texts(css("#coming h3"))[0] == "The Nullstellensatz"
    expect_gaps(term, 28, 14)
  })
}

test "a date that won't do is refused with its reason, in either language" {
  play(() => {
    term = sample_term()
    (language, button) = each((0, "Change date of Apr 8"), (1, "Cambiar fecha del 8 abr"))
    (olga, before) = (term.olga.open_tab("/weeks?lang={["en", "es"][language]}"), plan_of(term))
    olga.click(button)
    for (date, reasons) in [
      ("2027-04-01", ["That date already has a week.", "Esa fecha ya tiene una semana."]),
      ("2027-03-14", ["That date has already passed.", "Esa fecha ya pasó."]),
      ("2027-03-25", ["That date already has a week.", "Esa fecha ya tiene una semana."]),
      (
        "2030-04-08",
        ["Choose a date within two years of today.", "Elegí una fecha a menos de dos años de hoy."],
      ),
    ] {
      save(olga, date)
      expect olga.texts(css("dialog .field-error")) == [reasons[language]]
      expect plan_of(term) == before
    }

    save(olga, "2027-04-09")
    expect days(olga) == "4 11 18 25 1 9"
  })
}

test "a past week's date can't be changed, and a speaker can't change their own" {
  play(() => {
    term = sample_term()
    (olga, before, slots) = (term.olga.open_tab("/weeks"), plan_of(term), slots_of(term.olga))
    expect olga.texts(css(".calendar button.small"))
      == ["Correct", "Correct", "Change date", "Change date", "Change date", "Change date"]
    expect term.olga.send(Server.schedule.change_date(Seen.of(slots[1]), march(16))) fails e
      and e.message == "That week has already passed."
    expect term.ana.send(Server.schedule.change_date(Seen.of(slots[5]), march(16))) fails e
      and e.message == "Only an organizer can do that."
    expect plan_of(term) == before
  })
}

test "a change that's given up saves nothing, and its date isn't offered for another week" {
  play(() => {
    olga = sample_term().olga.open_tab("/weeks")
    olga.click("Change date of Apr 8")
    olga.type("New date", "2027-04-09")
    match each(0..3) {
      0 => olga.click("Cancel")
      1 => olga.press("escape")
      else => olga.reload()
    }

    expect days(olga) == "4 11 18 25 1 8" and not is_asking(olga)
    olga.click("Change date of Apr 1")
    expect olga.value("New date") == "2027-04-01"
  })
}

test "a week that was given another talk after the button was pressed stays where it is" {
  play(() => {
    term = sample_term()
    (language, button, reason) = each(
      ("en", "Change date of Apr 1", "That week's talk has changed since you began."),
      ("es", "Cambiar fecha del 1 abr", "La charla de esa semana cambió desde que empezaste."),
    )

    olga = term.olga.open_tab("/weeks?lang={language}")
    olga.click(button)
    arrange_as(term.olga, [
      term.localization,
      term.noetherian_rings,
      term.primary_decomposition,
      term.nullstellensatz,
    ])
    wait(5s)  // The list behind the question has now caught up.
    expect coming_titles(olga)[2] == "Primary decomposition"
    for _ in 0..2 {
      save(olga, "2027-04-02")
      expect olga.screen().contains(reason) and days(olga) == "4 11 18 25 1 8"
    }

    olga.press("escape")
    olga.click(button)
    save(olga, "2027-04-02")
    expect days(olga) == "4 11 18 25 2 8" and coming_titles(olga)[2] == "Primary decomposition"
  })
}

test "the organizer is told if the week was removed, moved or passed after the button was pressed" {
  play(() => {
    term = sample_term()
    (olga, seen) = (term.olga.open_tab("/weeks"), Seen.of(slots_of(term.olga)[2]))
    olga.click("Change date of Mar 18")
    var reason = "That week has been removed or moved."
    match each(0..3) {
      0 => term.olga.send(Server.schedule.remove_week(seen))
      1 => term.olga.send(Server.schedule.change_date(seen, march(19)))
      else => {
        olga.hide()
        wait(96h)
        olga.show()
        reason = "That week has already passed."
      }
    }

    wait(5s)
    before = plan_of(term)
    save(olga, "2027-03-22")
    expect olga.is_visible(reason) and plan_of(term) == before
  })
}

test "a date is changed once, with no error, if the reply is lost" {
  play(() => {
    olga = sample_term().olga.open_tab("/weeks")
    olga.set_network(:lost_reply(1), only: "/_calls/schedule/change_date")
    change(olga, "Apr 8", "2027-04-09")
    wait(5s)
    expect days(olga) == "4 11 18 25 1 9" and not is_asking(olga)
  })
}

test "absences stay with their date, and the organizer is shown whose those are" {
  play(() => {
    term = sample_term()
    term.caro.send(Server.absences.set_away(march(18), true))
    (olga, at_first) = (term.olga.open_tab("/weeks"), plan_of(term))
    caro = open_talk(term.caro, term.localization)
    expect caro.screen().contains("This talk is off")

    olga.click("Change date of Apr 8")
    expect olga.count(css("dialog .alert")) == 0
    olga.click("Cancel")
    olga.click("Change date of Mar 18")
    expect olga.screen().contains("Away on Mar 18: Caro Ibáñez and Eze Medina. Absences stay")
    save(olga, "2027-03-19")
    wait(5s)
    expect caro.texts(css(".when, #room h2")) == ["Friday, March 19, 2027", "5 listeners"]
    expect not caro.screen().contains("This talk is off")

    change(olga, "Apr 8", "2027-03-18")
    expect open_talk(term.ana, term.nullstellensatz).is_visible("Away: Caro Ibáñez and Eze Medina")
    change(olga, "Mar 18", "2027-04-08")
    change(olga, "Mar 19", "2027-03-18")
    expect plan_of(term) == at_first
  })
}

const too_far = "Choose a date within two years of today."

test "a week can be added up to 732 days from today, either way" {
  play(() => {
    olga = sample_term().olga.open_tab("/weeks")
    (date, refusals, shown): (Text, List<Text>, Text) = each(
      ("2029-03-16", [], "4 11 18 25 1 8 16"),
      ("2025-03-13", [], "13 4 11 18 25 1 8"),
      ("2029-03-17", [too_far], "4 11 18 25 1 8"),
      ("2025-03-12", [too_far], "4 11 18 25 1 8"),
    )

    olga.type("First date", date)
    olga.click("Add")
    expect olga.texts(css(".field-error")) == refusals and days(olga) == shown
  })
}

test "a week can be moved up to 24 months ahead, which is a day less than one can be added" {
  play(() => {
    olga = sample_term().olga.open_tab("/weeks")
    (date, refusals, shown): (Text, List<Text>, Text) =
      each(("2029-03-15", [], "4 11 18 25 1 15"), ("2029-03-16", [too_far], "4 11 18 25 1 8"))

    change(olga, "Apr 8", date)
    expect olga.texts(css(".field-error")) == refusals and days(olga) == shown
  })
}

test "new weeks follow the last one, even if that was moved to another weekday" {
  play(() => {
    olga = sample_term().olga.open_tab("/weeks")
    change(olga, "Apr 8", "2027-04-09")
    expect olga.value("First date") == "2027-04-16"
    olga.type("Number of weeks", "2")
    olga.click("Add")
    expect days(olga) == "4 11 18 25 1 9 16 23" and olga.value("First date") == "2027-04-30"
  })
}
