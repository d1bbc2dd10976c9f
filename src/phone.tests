import calls { Edit }
import test_tabs { css }
import server/scenarios
import ../share/outline { IdeaName, Outline, Title }
import ./account
import ./helpers/dates { arrange_as }
import ./main { play }
import ./recap_time
import ./sample_term { sample_term }
import ./talks

with scenarios, test_tabs

test "every screen fits a phone, in either language" {
  set_time_limit(2m)
  play(() => {
    term = sample_term()
    language = each("en", "es")
    (speaker, organizer) =
      (term.caro.open_tab("/?lang={language}"), term.olga.open_tab("/?lang={language}"))
    talk = "/talks/{term.localization}"
    expect_to_fit(speaker, ["/", "/ideas", "/attendance", "/account", talk, "{talk}/edit"])
    expect_to_fit(organizer, ["/order", "/weeks", "/people"])
  })
}

test "a speaker can set a length, rule out an idea and take their suggestion on a phone" {
  set_time_limit(2m)
  play(() => {
    term = sample_term()
    term.caro.send(Server.recap_time.set_ruled_out(term.localization, "x".repeat(80), true))
    tab = term.caro.open_tab("/talks/{term.localization}?lang={each("en", "es")}")
    tab.resize(360, 740)
    tab.click(css(".time-fields button"))
    expect not tab.overflows_horizontally(css("html"))
      and not tab.overflows_horizontally(css("#time .preferences"))

    tab.type(css("#time [aria-label$=' Prime ideal'][inputmode]"), "4")
    tab.click(css("#time [aria-label$=' Module'][type=checkbox]"))
    expect tab.texts(css("#suggestion .length")) == ["4 min", "5 min"]
    tab.click(css("#suggestion .primary"))
    expect tab.texts(css(".recapped h3")) == ["Prime ideal", "Exact sequence"]
  })
}

test "an organizer can change a week's date on a phone, and no week's details are cut off" {
  set_time_limit(2m)
  play(() => {
    term = sample_term()
    id = term.eze.send(Server.talks.propose(Outline { title: Title("W".repeat(120)) }))
    arrange_as(term.olga, [term.localization, term.noetherian_rings, term.nullstellensatz, id])
    tab = term.olga.open_tab("/weeks?lang={each("en", "es")}")
    tab.resize(360, 740)
    tab.click(css(".calendar li:last-child .small"))
    expect not tab.overflows_horizontally(css("dialog[open]"))

    tab.type(css("dialog [name=date]"), "2027-04-09")
    tab.click(css("dialog .primary"))
    expect tab.texts(css(".calendar time b")) == ["4", "11", "18", "25", "1", "9"]
    for part in ["html", ".calendar li:last-child .title", ".calendar li:last-child div > small"] {
      expect not tab.overflows_horizontally(css(part))
    }
  })
}

const long_names: [IdeaName] = [
  "Teorema de descomposición primaria de Lasker-Noether para módulos finitos",
  IdeaName("W".repeat(80)),
]

test "a long name wraps under Explains, on a desktop and on a phone" {
  set_time_limit(2m)
  play(() => {
    term = sample_term()
    name = long_names[each(0..2)]
    id = term.eze.send(Server.talks.propose(Outline { title: "Lasker", explains: [name] }))
    arrange_as(term.olga, [none, none, id, none])
    tab = term.eze.open_tab("/talks/{id}")
    for width in [1280, 360] {
      tab.resize(width, 740)
      expect tab.texts(css("#explains li")) == [name]
      for part in ["html", "#explains", "#explains li"] {
        expect not tab.overflows_horizontally(css(part))
      }
    }
  })
}

test "no screen cuts off a long name or title in a list" {
  set_time_limit(2m)
  play(() => {
    term = sample_term()
    name = "Ezequiel Maximiliano Medina de los Santos y Fernández de Córdoba"
    _ = term.eze.send(Server.account.rename(Edit.of("Eze Medina", name)))
    ids = [0, 1].map(_ => term.eze.send(Server.talks.propose(Outline {
      title: Title(long_names[1]),
    })))

    arrange_as(term.olga, [term.localization, term.noetherian_rings, term.nullstellensatz, ids[0]])
    (tab, width) = (term.olga.open_tab("/"), each(1280, 360))
    tab.resize(width, 740)
    for path in ["/", "/order", "/weeks", "/people"] {
      tab.visit(path)
      expect not tab.overflows_horizontally(css("html, main li :is(div, a, small, strong)"))
    }
  })
}

fn expect_to_fit(tab: test_tabs.BrowserTab, paths: [Text]) {
  tab.resize(360, 740)
  for path in paths {
    tab.visit(path)
    expect tab.count(css("h1")) == 1 and not tab.overflows_horizontally(css("html"))
  }
}
