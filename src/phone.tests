import test_tabs { css }
import server/scenarios
import ./main { play }
import ./sample_term { sample_term }

with scenarios, test_tabs

test "every screen fits a phone, in either language" {
  set_time_limit(2m)
  play(() => {
    term = sample_term()
    language = each("en", "es")
    (speaker, organizer) =
      (term.caro.open_tab("/?lang={language}"), term.olga.open_tab("/?lang={language}"))
    talk = "/talks/{term.talk_ids[2]}"
    expect_to_fit(speaker, ["/", "/ideas", "/attendance", "/account", talk, "{talk}/edit"])
    expect_to_fit(organizer, ["/order", "/weeks", "/people"])
  })
}

fn expect_to_fit(tab: test_tabs.BrowserTab, paths: [Text]) {
  tab.resize(360, 740)
  for path in paths {
    tab.visit(path)
    expect tab.count(css("h1")) == 1 and not tab.overflows_horizontally(css("html"))
  }
}
