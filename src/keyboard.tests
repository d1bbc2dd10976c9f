import test_tabs { css }
import server/scenarios
import ./main { play }
import ./sample_term { sample_term }

with scenarios, test_tabs

// A seat's tooltip is let off, since the talk's screen writes out those names.
const only_for_a_mouse = "[data-tip]:not(a, button, [tabindex='0'], .seats i)"

test "the keyboard can reach every tooltip, on every screen" {
  set_time_limit(2m)
  play(() => {
    term = sample_term()
    (speaker, organizer) = (term.caro.open_tab("/"), term.olga.open_tab("/"))
    talk = "/talks/{term.localization}"
    expect_reachable(speaker, ["/", "/ideas", "/attendance", "/account", talk, "{talk}/edit"])
    expect_reachable(organizer, ["/order", "/weeks", "/people"])
  })
}

fn expect_reachable(tab: test_tabs.BrowserTab, paths: [Text]) {
  for path in paths {
    tab.visit(path)
    expect tab.count(css("h1")) == 1 and tab.texts(css(only_for_a_mouse)) == []
  }
}
