// Steps to take in a tab, and ways to read back what it shows.
import test_tabs { BrowserTab, css }
import server/scenarios { TestClient }
import ../sample_term { Term }

pub fn open_talk(member: TestClient, id: Str) -> BrowserTab { member.open_tab("/talks/{id}") }

pub fn enter(tab: BrowserTab, label: Str, text: Str) {
  tab.type(label, text)
  tab.press("enter")
}

// Lifts a card by its handle, and carries it with the keys.
pub fn carry(tab: BrowserTab, title: Str, keys: [Str]) {
  tab.press_in("Move {title}", "space")
  for key in keys { tab.press(key) }
  tab.press("space")
}

// Gives each idea in a section of a talk's page, with how many won't have heard it.
pub fn counts(tab: BrowserTab, section: Str) -> List<Text> {
  (ideas, found) = (tab.texts(css("#{section} h3")), tab.texts(css("#{section} .count")))
  List.filled_by(ideas.size, i => "{ideas[i]}: {found[i]}")
}

// Gives each row of the table, with a bar between its cells.
pub fn rows(tab: BrowserTab) -> List<Text> {
  tab.texts(css("tbody td, tbody th")).chunks(tab.count(css("thead th"))).map(row => row.join("|"))
}

pub fn time_used(tab: BrowserTab) -> List<Text> { tab.texts(css("#time :is(.used, .over)")) }

pub fn expect_suggested(tab: BrowserTab, ideas: [Text], minutes: Int, here: Int, later: Int) {
  expect tab.texts(css("#suggestion strong")) == ideas
  expect tab.texts(css("#suggestion .total")) == [
    "In {minutes} minutes, this closes {here.with_noun("gap", "gaps")} here and {later} in later talks.",
  ]
}

// Checks the totals at the top of the plan.
pub fn expect_gaps(term: Term, now: Int, promised: Int) {
  tab = term.beto.open_tab("/")
  expect tab.texts(css(".outlook > *"))
    == ["{now} gaps now", "{promised} if all suggestions are taken"]
  tab.close()
}
