// A click takes time, and a reply can come while the button is down.
import test_tabs { BrowserTab, css }
import server/scenarios { wait }
import ../share/minutes { Length, Minutes }
import ./absences
import ./helpers/accounts { joined }
import ./helpers/dates { march }
import ./helpers/screens { enter, expect_gaps, open_talk, time_used }
import ./main { play }
import ./overview
import ./sample_term { Term, sample_term }

with scenarios, test_tabs

type Device = mouse | finger | space_bar

fn press(tab: BrowserTab, target: Str, device: Device) {
  tab.hover(target)
  match device {
    :mouse => tab.pointer_down()
    :finger => tab.finger_down(target, 6.0, 6.0)
    :space_bar => {
      tab.focus(target)
      tab.key_down("space")
    }
  }
}

fn release(tab: BrowserTab, device: Device) {
  match device {
    :mouse => tab.pointer_up()
    :finger => tab.finger_up()
    :space_bar => tab.key_up("space")
  }
}

fn click_slowly(tab: BrowserTab, target: Str, device: Device = :mouse) {
  press(tab, target, device)
  wait(120ms)
  release(tab, device)
  wait(2s)
}

fn type_minutes(term: Term, minutes: Str) -> BrowserTab {
  tab = open_talk(term.dani, term.noetherian_rings)
  tab.type("Minutes available", minutes)
  tab.set_network(:late_reply(each(30ms, 400ms)))
  tab
}

test "minutes that were just typed are saved, and the click that left them adds its recap" {
  play(() => {
    term = sample_term()
    tab = type_minutes(term, "5")
    click_slowly(tab, "Recap Prime ideal")
    expect tab.texts(css(".recapped h3")) == ["Prime ideal"]
    expect time_used(tab) == ["5 of 5 minutes used"]
    expect_gaps(term, 19, 13)
  })
}

test "a click that saves more minutes takes the suggestion that was shown as it began" {
  play(() => {
    term = sample_term()
    tab = type_minutes(term, "15")
    click_slowly(tab, "Add these recaps")
    expect tab.texts(css(".recapped h3")) == ["Prime ideal", "Ideal"]
    expect time_used(tab) == ["10 of 15 minutes used"]
    expect tab.texts(css("#suggestion strong")) == ["Local ring"]
    expect_gaps(term, 17, 10)
  })
}

test "a click that saves fewer minutes is told that the suggestion no longer fits" {
  play(() => {
    tab = type_minutes(sample_term(), "5")
    click_slowly(tab, "Add these recaps")
    expect tab.screen().contains("Nothing was added, since your talk would be 5 min over its time.")
    expect time_used(tab) == ["0 of 5 minutes used"] and tab.count(css(".recapped")) == 0
  })
}

// Dani's suggestion has the first two.
table Idea | text: Str {
  ideal    | "Ideal"
  prime    | "Prime ideal"
  local    | "Local ring"
  quotient | "Quotient ring"
}

type Entry = minutes(Minutes) | length(Idea, Length)
type Button = recap(Idea) | rule_out | take_suggestion
type ReplyTime = Int where 1 <= it <= 200  // in milliseconds

test "a number and the press that follows it both count, whenever the number's reply comes" (
  entry: Entry,
  is_entered: Bool,
  button: Button,
  device: Device,
  reply: ReplyTime,
  is_phone: Bool,
) {
  set_time_limit(2m)
  play(() => {
    term = sample_term()
    tab = open_talk(term.dani, term.noetherian_rings)
    if is_phone { tab.resize(390, 740) }
    tab.click("Lengths and rulings")
    (field, number): (Text, Int) = match entry {
      :minutes(minutes) => ("Minutes available", minutes)
      :length(idea, length) => ("Minutes for {idea.text}", length)
    }

    // The reply's time counts from the press. Before that, a test's Enter takes 50 ms, and so does
    // moving the focus to the button.
    lead = 50 * [is_entered, device is :space_bar].count(it => it)
    tab.set_network(:late_reply(Duration.from_ms(lead + reply)))
    if is_entered { enter(tab, field, "{number}") } else { tab.type(field, "{number}") }
    target: Text = match button {
      :recap(idea) => "Recap {idea.text}"
      :rule_out => "Don’t suggest Ideal"
      :take_suggestion => "Add these recaps"
    }

    press(tab, target, device)
    always(() => tab.value(field) == "{number}", () => wait(120ms))
    release(tab, device)
    wait(2s)

    talk = term.dani.send(Server.overview.plan()).week_of(term.noetherian_rings)?.talk else never
    match entry {
      :minutes(minutes) => expect talk.minutes == minutes
      :length(idea, length) => expect talk.length_of(idea.text) == length
    }

    over = talk.length_of("Ideal") + talk.length_of("Prime ideal") - Int(talk.minutes)
    match button {
      :recap(idea) => expect talk.recaps == [idea.text]
      :rule_out => expect talk.recaps.is_empty() and talk.rules_out("Ideal")
      :take_suggestion if over <= 0 => expect talk.recaps == ["Ideal", "Prime ideal"]
      :take_suggestion =>
        expect talk.recaps.is_empty() and tab.screen().contains("{over} min over its time")
    }
  })
}

test "a number that's refused is explained, and the click that left it still counts" {
  play(() => {
    term = sample_term()
    tab = open_talk(term.dani, term.noetherian_rings)
    tab.type("Minutes available", "31")
    click_slowly(tab, "Recap Prime ideal", device: each(:mouse, :finger))
    expect time_used(tab) == ["5 of 10 minutes used"]
    expect tab.screen().contains("Allow from 0 to 30 whole minutes for recaps.")
  })
}

const long_name = "Anillo de fracciones respecto de un conjunto multiplicativo"

// As a chip, this name takes another line, and so moves the form's buttons.
test "a slow press on Save keeps a name that's still being typed, and one on Cancel drops it" {
  set_time_limit(2m)
  play(() => {
    term = sample_term()
    tab = term.caro.open_tab("/talks/{term.localization}/edit")
    tab.resize(360, 740)
    tab.type("Ideas it explains", long_name)
    (button, explained): (Text, List<Text>) =
      each(("Save", ["Local ring", long_name]), ("Cancel", ["Local ring"]))
    click_slowly(tab, button)
    expect tab.texts(css("#explains li")) == explained

    tab.click("Edit")
    expect tab.screen().contains(long_name) == (button == "Save")
    expect tab.value("Ideas it explains") == ""
  })
}

// Clicks `first`, and has its reply come while `second` is held down, which mustn't move.
fn click_both(tab: BrowserTab, first: Str, second: Str) {
  tab.resize(390, 2000)
  tab.set_network(:late_reply(1s))
  tab.click(first)
  wait(900ms)
  tab.hover(second)
  tab.pointer_down()
  (place, ticks) = (tab.bounding_box(second), tab.count(css(":checked")))
  wait(300ms)
  expect tab.bounding_box(second) == place and tab.count(css(":checked")) == ticks
  tab.pointer_up()
  wait(2s)
}

test "on the plan, a box stays under the pointer when an earlier tick is saved" {
  set_time_limit(3m)
  play(() => {
    term = sample_term()
    tab = term.caro.open_tab("/")
    click_both(tab, "Away on Mar 18", "Away on Apr 8")
    expect tab.is_checked("Away on Mar 18") and tab.is_checked("Away on Apr 8")
  })
}

test "on Attendance, a box stays under the pointer when an earlier tick would move its row" {
  set_time_limit(3m)
  play(() => {
    term = sample_term()
    tab = term.beto.open_tab("/attendance")
    for _ in 0..2 { tab.click("Absences") }
    click_both(tab, "Away on Mar 4", "Away on Mar 11")
    expect tab.is_checked("Away on Mar 4") and tab.is_checked("Away on Mar 11")
  })
}

test "on a talk's page, a button stays under the pointer when an earlier recap is added" {
  set_time_limit(3m)
  play(() => {
    term = sample_term()
    tab = open_talk(term.dani, term.noetherian_rings)
    click_both(tab, "Recap Ideal", "Recap Local ring")
    expect tab.texts(css(".recapped h3")) == ["Ideal", "Local ring"]
  })
}

test "on People, a button stays under the pointer when someone above it is let in" {
  set_time_limit(3m)
  play(() => {
    term = sample_term()
    _ = (joined("fede"), joined("gabi"))
    tab = term.olga.open_tab("/people")
    click_both(tab, "Let in: fede@example.com", "Let in: gabi@example.com")
    expect term.olga.send(Server.overview.plan()).members.size == 8
  })
}

test "on Weeks, a button stays under the pointer when a week above it is removed" {
  set_time_limit(3m)
  play(() => {
    term = sample_term()
    tab = term.olga.open_tab("/weeks")
    tab.click("Remove Mar 18")
    click_both(tab, "Remove", "Change date of Apr 1")
    expect tab.texts(css("dialog h2")) == ["Change date of Apr 1"]
  })
}

test "on Order, a button stays under the pointer when the order is saved" {
  set_time_limit(3m)
  play(() => {
    term = sample_term()
    tab = term.olga.open_tab("/order")
    tab.click("Give “Primary decomposition” the first open week")
    click_both(tab, "Save order", "Take “Localization” off the calendar")
    expect tab.texts(css("#waiting strong")) == ["Localization"]
  })
}

test "the form that adds weeks offers the next date at once, even during a press" {
  play(() => {
    tab = sample_term().olga.open_tab("/weeks")
    tab.set_network(:late_reply(1s))
    tab.click("Add")
    press(tab, "First date", :mouse)
    wait(2s)
    expect tab.value("First date") == "2027-04-22" and tab.count(css(".calendar li")) == 6
  })
}

test "someone else's change waits for a press to end, even one that ends with no click" {
  play(() => {
    term = sample_term()
    (tab, button) = (term.olga.open_tab("/order"), "Take “The Nullstellensatz” off the calendar")
    tab.resize(390, 2000)
    press(tab, button, :mouse)
    term.caro.send(Server.absences.set_away(march(18), true))
    wait(2s)
    expect tab.is_visible("24 gaps in this order")

    // Moving away drags the talk instead.
    is_clicked = each(true, false)
    if not is_clicked { tab.point_at(css("h1"), 5.0, 5.0) }
    tab.pointer_up()
    expect tab.is_visible("27 in the saved one")
    expect tab.texts(css("#waiting strong")).has("The Nullstellensatz") == is_clicked
  })
}
