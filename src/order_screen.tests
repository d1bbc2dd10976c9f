// Every figure here was worked out by hand from the term in sample_term.tests.
import test_tabs { BrowserTab, css }
import server/scenarios { TestClient, becomes_true, wait }
import ./main { play }
import ./overview
import ./people { id_of }
import ./sample_term { sample_term }
import ./schedule { arrange_as }

with scenarios, test_tabs

fn saved_titles(member: TestClient) -> List<Text> {
  member.send(Server.overview.plan()).coming_weeks().map(week => week.talk?.title else "-")
}

// Lifts a card by its handle, and carries it with the keys.
pub fn carry(tab: BrowserTab, title: Str, keys: [Str]) {
  tab.press_in("Move {title}", "space")
  for key in keys { tab.press(key) }
  tab.press("space")
}

test "the organizer sees what a swap would cost, and nobody else does until it's saved" {
  play(() => {
    term = sample_term()
    tab = term.olga.open_tab("/order")
    expect tab.texts(css(".tally strong")) == ["24 gaps in this order"]
      and tab.is_disabled("Save order")
    expect tab.texts(css("#ordered .what small"))
      == ["Caro Ibáñez · 7 gaps", "Dani Rossi · 5 gaps", "Ana Ferreyra · 12 gaps"]

    carry(tab, "Noetherian rings", ["up"])
    expect tab.texts(css("#ordered .what small"))
      == ["Dani Rossi · 6 gaps", "Caro Ibáñez · 8 gaps", "Ana Ferreyra · 12 gaps"]
    expect tab.is_visible("26 gaps in this order") and tab.is_visible("24 in the saved one")
    expect saved_titles(term.ana)[0] == "Localization"

    tab.set_network(each(:ok, :lost_reply(1)))
    tab.click("Save order")
    wait(45s)
    expect saved_titles(term.ana)
      == ["Noetherian rings", "Localization", "-", "The Nullstellensatz"]
    expect tab.is_disabled("Save order") and tab.count(css(".alert")) == 0
  })
}

test "talks go on and off the calendar by button or by drag, and a trial can be discarded" {
  play(() => {
    term = sample_term()
    tab = term.olga.open_tab("/order")
    tab.click("Give “Primary decomposition” the first open week")
    expect tab.is_visible("21 gaps in this order")
    tab.click("Take “Localization” off the calendar")
    expect tab.texts(css("#waiting strong")) == ["Localization"]
    tab.click("Discard")
    expect tab.texts(css("#waiting strong")) == ["Primary decomposition"]

    carry(tab, "Primary decomposition", ["left", "down"])
    carry(tab, "The Nullstellensatz", ["right"])
    tab.click("Save order")
    expect saved_titles(term.ana)
      == ["Localization", "Primary decomposition", "Noetherian rings", "-"]
  })
}

test "a trial is dropped, with a notice, if the weeks change under it" {
  play(() => {
    term = sample_term()
    tab = term.olga.open_tab("/order")
    tab.click("Take “Localization” off the calendar")
    arrange_as(term.olga, [none, term.talk_ids[2], none, none])
    expect becomes_true(5s, () => tab.count(css(".alert")) == 1)
    expect tab.texts(css("#ordered strong")) == ["Localization"] and tab.is_disabled("Save order")
  })
}

test "a member has no way to order the talks" {
  play(() => {
    tab = sample_term().ana.open_tab("/order")
    expect tab.is_visible("Only an organizer can order the talks.")
    expect not tab.is_visible("Save order") and tab.count(css("nav a[href='/order']")) == 0
  })
}

test "the flag on a talk whose speaker has left moves with the talk, before it's saved too" {
  play(() => {
    term = sample_term()
    term.olga.send(Server.people.set_disabled(id_of(term.olga, "dani"), true))
    tab = term.olga.open_tab("/order")
    expect tab.count(css("#ordered .badge", text: "Off: speaker has left")) == 1
    carry(tab, "Noetherian rings", ["up"])
    expect tab.count(css("#ordered .badge", text: "Off: speaker has left")) == 1
    expect tab.texts(css("#ordered .what"))[0].contains("Off: speaker has left")
  })
}
