// Every figure here was worked out by hand from the term in sample_term.tests.
import calls { Seen }
import test_server { NetworkMode }
import test_tabs { BrowserTab, css, role }
import server/scenarios { TestClient, becomes_true, wait }
import ./absences
import ./helpers/accounts { id_of }
import ./helpers/dates { arrange_as, march }
import ./helpers/screens { carry, expect_gaps }
import ./main { play }
import ./overview
import ./people
import ./sample_term { Term, sample_term }
import ./talks

with scenarios, test_tabs

fn saved_titles(member: TestClient) -> List<Text> {
  member.send(Server.overview.plan()).coming_weeks().map(week => week.talk?.title else "-")
}

fn shown_titles(tab: BrowserTab) -> List<Text> {
  tab.texts(css("#ordered :is(strong, .what.muted)")).map(it => it.replace("Open week", "-"))
}

test "the organizer sees what a swap would cost, and nobody else does until it's saved" {
  play(() => {
    term = sample_term()
    tab = term.olga.open_tab("/order")
    expect tab.texts(css(".tally strong")) == ["24 gaps in this order"]
      and tab.is_disabled("Save order")
    expect tab.texts(css("#ordered .what small"))
      == ["Caro Ibáñez · 7 gaps", "Dani Rossi · 5 gaps", "Ana Ferreyra · 12 gaps"]

    carry(tab, "Noetherian rings", ["up"])
    expect tab.texts(css("#ordered .what small"))
      == ["Dani Rossi · 6 gaps", "Caro Ibáñez · 8 gaps", "Ana Ferreyra · 12 gaps"]
    expect tab.is_visible("26 gaps in this order") and tab.is_visible("24 in the saved one")
    expect saved_titles(term.ana)[0] == "Localization"

    tab.set_network(each(:ok, :lost_reply(1)))
    tab.click("Save order")
    wait(45s)
    expect saved_titles(term.ana)
      == ["Noetherian rings", "Localization", "-", "The Nullstellensatz"]
    expect tab.is_disabled("Save order") and tab.count(css(".alert")) == 0
  })
}

test "talks go on and off the calendar by button or by drag, and a trial can be discarded" {
  play(() => {
    term = sample_term()
    tab = term.olga.open_tab("/order")
    tab.click("Give “Primary decomposition” the first open week")
    expect tab.is_visible("21 gaps in this order")
    tab.click("Take “Localization” off the calendar")
    expect tab.texts(css("#waiting strong")) == ["Localization"]
    tab.click("Discard")
    expect tab.texts(css("#waiting strong")) == ["Primary decomposition"]

    carry(tab, "Primary decomposition", ["left", "down"])
    carry(tab, "The Nullstellensatz", ["right"])
    tab.click("Save order")
    expect saved_titles(term.ana)
      == ["Localization", "Primary decomposition", "Noetherian rings", "-"]
  })
}

test "a trial is dropped, with a notice, if the weeks change under it" {
  play(() => {
    term = sample_term()
    tab = term.olga.open_tab("/order")
    tab.click("Take “Localization” off the calendar")
    arrange_as(term.olga, [none, term.localization, none, none])
    expect becomes_true(5s, () => tab.count(css(".alert")) == 1)
    expect tab.texts(css("#ordered strong")) == ["Localization"] and tab.is_disabled("Save order")
  })
}

fn tally(tab: BrowserTab) -> List<Text> { tab.texts(css(".tally :is(strong, .promised, .badge)")) }

test "a trial outlasts someone's new absence, and its figures follow that" {
  play(() => {
    term = sample_term()
    tab = term.olga.open_tab("/order")
    tab.click("Give “Primary decomposition” the first open week")
    term.caro.send(Server.absences.set_away(march(18), true))
    wait(5s)
    wanted: List<Text> = [
      "Localization",
      "Noetherian rings",
      "Primary decomposition",
      "The Nullstellensatz",
    ]
    expect shown_titles(tab) == wanted and tab.count(css(".alert")) == 0
    expect tab.texts(css("#ordered .what:has(.off) strong")) == ["Localization"]
    expect tally(tab)
      == ["24 gaps in this order", "11 if all suggestions are taken", "27 in the saved one"]

    tab.click("Save order")
    expect saved_titles(term.ana) == wanted
  })
}

test "a talk that's deleted drops out of a trial, and the rest can be saved" {
  play(() => {
    term = sample_term()
    tab = term.olga.open_tab("/order")
    tab.click("Give “Primary decomposition” the first open week")
    tab.click("Take “Localization” off the calendar")
    expect tally(tab)[..2] == ["17 gaps in this order", "4 if all suggestions are taken"]

    outline = term.eze.send(Server.talks.outline_of(term.primary_decomposition))
    term.eze.send(Server.talks.delete(term.primary_decomposition, Seen.of(outline)))
    wait(5s)
    expect shown_titles(tab) == ["-", "Noetherian rings", "-", "The Nullstellensatz"]
    expect tab.texts(css("#waiting strong")) == ["Localization"]
    expect tally(tab)
      == ["20 gaps in this order", "9 if all suggestions are taken", "24 in the saved one"]

    tab.click("Save order")
    expect term.ana.open_tab("/").texts(css(".outlook > *"))
      == ["20 gaps now", "9 if all suggestions are taken"]
  })
}

fn save_slowly(term: Term, network: NetworkMode) -> BrowserTab {
  tab = term.olga.open_tab("/order")
  tab.click("Give “Primary decomposition” the first open week")
  tab.set_network(network)
  tab.click("Save order")
  tab
}

test "a change that's made while a save is on its way stays, to be saved or discarded" {
  set_time_limit(3m)
  play(() => {
    term = sample_term()
    tab = save_slowly(term, each(:late_request(3s), :late_reply(3s)))
    match each(0..3) {
      0 => tab.click("Take “Localization” off the calendar")
      1 => tab.drag("Move Localization", to: css("#waiting ul"))
      else => carry(tab, "Localization", ["right"])
    }

    always(() => tab.texts(css("#waiting strong")) == ["Localization"], () => wait(5s))
    expect tab.count(css(".alert")) == 0
    expect tab.is_visible("17 gaps in this order") and tab.is_visible("21 in the saved one")
    expect tab.is_visible("The order has been saved. What you’ve changed since isn’t saved yet.")
    expect_gaps(term, 21, 6)

    is_kept = each(true, false)
    tab.click(if is_kept { "Save order" } else { "Discard" })
    rest: List<Text> = ["Noetherian rings", "Primary decomposition", "The Nullstellensatz"]
    expect saved_titles(term.ana) == [Text(if is_kept { "-" } else { "Localization" })] + rest
    expect shown_titles(tab) == saved_titles(term.ana) and tab.is_disabled("Save order")
    if is_kept { expect_gaps(term, 17, 4) }
  })
}

test "a change that's made during a save is dropped, with a notice, if others change the weeks" {
  play(() => {
    term = sample_term()
    tab = save_slowly(term, each(:late_request(3s), :late_reply(3s)))
    tab.click("Take “Localization” off the calendar")
    wait(each(0s, 5s))
    arrange_as(term.olga, [none, term.localization, none, none])
    wait(5s)
    expect tab.has_text(css(".alert"), "so it wasn’t kept") and tab.is_disabled("Save order")
    expect shown_titles(tab) == ["-", "Localization", "-", "-"]
  })
}

test "an order that can't be saved stays, with any change that was made meanwhile" {
  play(() => {
    term = sample_term()
    tab = save_slowly(term, :offline)
    if each(true, false) { tab.click("Take “Localization” off the calendar") }
    wanted = shown_titles(tab)
    always(() => shown_titles(tab) == wanted and tab.count(css(".alert")) == 0, () => wait(1m))
    expect wanted[2] == "Primary decomposition" and saved_titles(term.ana)[2] == "-"

    tab.set_network(:ok)
    wait(10s)
    tab.click("Save order")
    expect saved_titles(term.ana) == wanted and tab.is_visible("The order has been saved.")
  })
}

type Place = Int where 0 <= it < 4
type Pause = Int where 0 <= it <= 3_000  // in milliseconds
type Step = take_off(Place) | give_week(Place) | carry_down(Place) | discard | pause(Pause)
type Delay = late_request | late_reply | lost_reply
data Save { before: [Step; 2], delay: Delay, meanwhile: [Step; 4] }

// Gives the order that should then be shown. `kept` is the last one that Save was pressed for.
fn take_steps(tab: BrowserTab, steps: [Step], kept: [Text]) -> List<Text> {
  for step in steps {
    (shown, waiting) = (shown_titles(tab), tab.texts(css("#waiting strong")))
    expect tab.is_enabled("Discard") == (shown != kept)
    match step {
      :take_off(at) if shown[at] != "-" =>
        tab.click(role(:button, "Take “{shown[at]}” off the calendar"))
      :give_week(at) if shown.has("-") and at < waiting.size => {
        tab.click(role(:button, "Give “{waiting[at]}” the first open week"))
      }
      :carry_down(at) if shown[at] != "-" => carry(tab, shown[at], ["down"])
      :discard if shown != kept => {
        tab.click("Discard")
        expect shown_titles(tab) == kept
      }
      :pause(time) => {
        wait(Duration.from_ms(time))
        expect shown_titles(tab) == shown
      }
      else => {}
    }
  }

  shown_titles(tab)
}

test "only the organizer's own steps change the order on her screen, however slow a save is" (
  saves: [Save; 3],
) {
  set_time_limit(3m)
  play(() => {
    term = sample_term()
    tab = term.olga.open_tab("/order")
    tab.click("Give “Primary decomposition” the first open week")
    for save in saves {
      sent = take_steps(tab, save.before, saved_titles(term.ana))
      if sent == saved_titles(term.ana) { continue }
      tab.set_network(match save.delay {
        :late_request => :late_request(3s)
        :late_reply => :late_reply(3s)
        :lost_reply => :lost_reply(1)
      })

      tab.click("Save order")
      wanted = take_steps(tab, save.meanwhile, sent)
      wait(5s)
      expect shown_titles(tab) == wanted and saved_titles(term.ana) == sent
      expect tab.is_enabled("Save order") == (wanted != sent) and tab.count(css(".alert")) == 0
    }
  })
}

test "a member has no way to order the talks" {
  play(() => {
    tab = sample_term().ana.open_tab("/order")
    expect tab.is_visible("Only an organizer can order the talks.")
    expect not tab.is_visible("Save order") and tab.count(css("nav a[href='/order']")) == 0
  })
}

test "the flag on a talk whose speaker has left moves with the talk, before it's saved too" {
  play(() => {
    term = sample_term()
    term.olga.send(Server.people.set_disabled(id_of(term.olga, "dani"), true))
    tab = term.olga.open_tab("/order")
    expect tab.count(css("#ordered .badge", text: "Off: speaker has left")) == 1
    carry(tab, "Noetherian rings", ["up"])
    expect tab.count(css("#ordered .badge", text: "Off: speaker has left")) == 1
    expect tab.texts(css("#ordered .what"))[0].contains("Off: speaker has left")
  })
}
