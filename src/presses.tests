// A click takes time, and a reply can come while the button is down.
import test_tabs { BrowserTab, css }
import server/scenarios { wait }
import ./main { play }
import ./sample_term { Term, sample_term }
import ./suggestions { expect_gaps, open_talk }
import ./talk_time { time_used }

with scenarios, test_tabs

const noetherian_rings = 3

fn click_slowly(tab: BrowserTab, target: Str) {
  tab.hover(target)
  tab.pointer_down()
  wait(120ms)
  tab.pointer_up()
  wait(2s)
}

fn type_minutes(term: Term, minutes: Str) -> BrowserTab {
  tab = open_talk(term, term.dani, noetherian_rings)
  tab.type("Minutes available", minutes)
  tab.set_network(:late_reply(each(30ms, 400ms)))
  tab
}

test "minutes that were just typed are saved, and the click that left them adds its recap" {
  play(() => {
    term = sample_term()
    tab = type_minutes(term, "5")
    click_slowly(tab, "Recap Prime ideal")
    expect tab.texts(css(".recapped h3")) == ["Prime ideal"]
    expect time_used(tab) == ["5 of 5 minutes used"]
    expect_gaps(term, 19, 13)
  })
}

test "a click that saves more minutes takes the suggestion that was shown as it began" {
  play(() => {
    term = sample_term()
    tab = type_minutes(term, "15")
    click_slowly(tab, "Add these recaps")
    expect tab.texts(css(".recapped h3")) == ["Prime ideal", "Ideal"]
    expect time_used(tab) == ["10 of 15 minutes used"]
    expect tab.texts(css("#suggestion strong")) == ["Local ring"]
    expect_gaps(term, 17, 10)
  })
}

test "a click that saves fewer minutes is told that the suggestion no longer fits" {
  play(() => {
    tab = type_minutes(sample_term(), "5")
    click_slowly(tab, "Add these recaps")
    expect tab.screen().contains("Nothing was added, since your talk would be 5 min over its time.")
    expect time_used(tab) == ["0 of 5 minutes used"] and tab.count(css(".recapped")) == 0
  })
}
