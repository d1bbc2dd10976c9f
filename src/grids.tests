// The tables of attendance and of ideas, read back against the term in sample_term.tests.
import test_tabs { BrowserTab, css, in_row }
import server/scenarios { wait }
import ../share/outline { IdeaName }
import ./absences
import ./helpers/accounts { signed_in }
import ./helpers/dates { arrange_as, march }
import ./helpers/screens { expect_gaps, rows }
import ./main { play }
import ./sample_term { sample_term }
import ./schedule
import ./talks

with scenarios, test_tabs

test "everyone's absences are shown, and only the reader's own can be ticked" {
  play(() => {
    tab = sample_term().eze.open_tab("/attendance")
    expect rows(tab) == [
      "Eze Medina|2||||||",
      "Ana Ferreyra|0|Speaks|||||Speaks",
      "Beto Quiroga|1||Speaks||Away||",
      "Caro Ibáñez|1|Away||Speaks|||",
      "Dani Rossi|2|Away|Away||Speaks||",
      "Olga Villamayor|0||||||",
    ]
    expect tab.count(css("tbody input")) == 6
    expect tab.is_checked("Away on Mar 18") and not tab.is_checked("Away on Mar 25")
    tab.click("Away on Apr 1")
    expect rows(tab)[0] == "Eze Medina|3||||||"
  })
}

test "the map shows how many have missed each idea in each week that assumes it" {
  play(() => {
    term = sample_term()
    tab = term.ana.open_tab("/ideas")
    expect rows(tab) == [
      "Ideal|2||2||2||",
      "Prime ideal|6|||1|2||3",
      "Quotient ring|3||||||3",
      "Module|1|||1|0||",
      "Exact sequence|1|||1|||",
      "Universal property|4||||||",
      "Local ring|1||||1||",
      "Noetherian ring|1||||||1",
      "Radical|5||||||",
      "Affine variety|0||||||",
    ]
    expect tab.count(css("tbody .explained")) == 8 and tab.count(css("tbody .flagged")) == 2

    term.caro.send(Server.talks.set_recap(term.localization, "Prime ideal", true))
    tab.type("Find an idea", "prime")
    wait(5s)
    expect rows(tab) == ["Prime ideal|2||||1||1"] and tab.count(css("tbody .recapped")) == 1
  })
}

const flagged = "Assumed, but not explained yet"

// What a screen reader is told of an idea on a date.
fn marks_at(tab: BrowserTab, idea: Str, date: Str) -> List<Text> {
  column = tab.texts(css("thead th")).find_where(it => it.starts_with(date)) else never
  links = "td:nth-child({column + 1}) a"
  List.filled_by(
    tab.count(in_row(idea, css(links))),
    at => tab.name_of(in_row(idea, css("{links}:nth-child({at + 1})"))),
  )
}

test "a recap doesn't clear the map's flag, and is shown beside it" {
  play(() => {
    term = sample_term()
    for idea in ["Universal property", "Module"] {
      term.caro.send(Server.talks.set_recap(term.localization, IdeaName(idea), true))
    }

    tab = term.olga.open_tab("/ideas")
    expect marks_at(tab, "Universal property", "Mar 18") == [flagged, "Recapped"]
    expect marks_at(tab, "Module", "Mar 18") == ["Recapped"]
    expect rows(tab).has("Universal property|0||||||") and rows(tab).has("Module|0||||0||")
    expect marks_at(tab, "Radical", "Apr 8") == [flagged] and tab.count(css("tbody .flagged")) == 2
    expect_gaps(term, 19, 8)
  })
}

test "an idea that a talk which is off recaps is still flagged on the map" {
  play(() => {
    term = sample_term()
    term.caro.send(Server.talks.set_recap(term.localization, "Universal property", true))
    term.caro.send(Server.absences.set_away(march(18), true))
    tab = term.olga.open_tab("/ideas")
    expect marks_at(tab, "Universal property", "Mar 18")
      == [flagged, "Not heard, since the talk is off"]
    expect marks_at(tab, "Local ring", "Mar 25") == [flagged]
      and marks_at(tab, "Radical", "Apr 8") == [flagged]
    expect tab.count(css("tbody .flagged")) == 3
    expect_gaps(term, 23, 12)
  })
}

test "a recapped idea is flagged on the map once its talk comes before the one that explains it" {
  play(() => {
    term = sample_term()
    term.ana.send(Server.talks.set_recap(term.nullstellensatz, "Noetherian ring", true))
    tab = term.olga.open_tab("/ideas")
    expect marks_at(tab, "Noetherian ring", "Apr 8") == ["Recapped"]

    arrange_as(term.olga, [term.localization, term.nullstellensatz, none, term.noetherian_rings])
    wait(5s)
    expect marks_at(tab, "Noetherian ring", "Mar 25") == [flagged, "Recapped"]
    expect marks_at(tab, "Radical", "Mar 25") == [flagged]
    expect marks_at(tab, "Universal property", "Mar 18") == [flagged]
    expect tab.count(css("tbody .flagged")) == 3
    expect_gaps(term, 22, 11)
  })
}

test "every week on the map is as wide as the others, and its label and marks fit" {
  play(() => {
    term = sample_term()
    term.caro.send(Server.talks.set_recap(term.localization, "Universal property", true))
    term.caro.send(Server.absences.set_away(march(18), true))
    term.ana.send(Server.absences.set_away(march(25).plus_days(14) else never, true))
    tab = term.ana.open_tab("/ideas?lang={each("en", "es")}")
    tab.resize(each(1280, 360), 740)
    widths = tab.bounding_boxes(css("thead th"))[2..].map(it => it.width)
    expect widths.size == 6 and widths.all(width => (width - widths[0]).abs() <= 1.0)
    expect not tab.overflows_horizontally(css("tbody td"))
    for column in 3..=8 {
      cell = "thead th:nth-child({column})"
      expect not tab.overflows_horizontally(css(cell))
        and not tab.overflows_horizontally(css("{cell} > *"))
    }
  })
}

test "weeks that are long past are shown on request" {
  play(() => {
    admin = signed_in("admin")
    admin.send(Server.schedule.add_weeks(march(1).plus_days(-42) else never, 7))
    tab = admin.open_tab("/attendance")
    expect tab.texts(css("thead th"))[2..] == ["Feb 1", "Feb 8", "Feb 15", "Feb 22", "Mar 1"]
    tab.click("Show older weeks")
    expect tab.texts(css("thead th"))[2..4] == ["Jan 18", "Jan 25"]
    tab.click("Ideas")
    expect tab.is_visible("Ideas appear here as speakers list them in their talks.")
  })
}
