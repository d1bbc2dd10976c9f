// The organizer goes by a name and an address, so the People screen has to show both whole.
import test_tabs { BrowserTab, css, open_blank_tab }
import server/scenarios { TestClient }
import ./account { UserName }
import ./helpers/accounts { id_of, joined, sign_in_by_form, signed_in }
import ./main { play }
import ./people
import ./sample_term { sample_term }

with scenarios, test_tabs

const names_and_addresses = ".list > li > div, .list > li > div > *"

fn open_people(language: Str, has_touch: Bool) -> BrowserTab {
  tab = open_blank_tab()
  if has_touch { tab.add_touch_screen() }
  tab.visit("/")
  sign_in_by_form(tab, "admin", "a-password")
  tab.visit("/people?lang={language}")
  tab
}

// Pointing at a button fails if it's covered, or can't be scrolled to.
fn expect_buttons_in_reach(tab: BrowserTab) {
  for email in tab.texts(css(".list small")) {
    buttons = "button[aria-label$=': {email}']"
    for place in 1..=tab.count(css(buttons)) { tab.hover(css("{buttons}:nth-child({place})")) }
  }
}

test "on a phone, the organizer can tell two people of one name apart, and let in the right one" {
  set_time_limit(3m)
  play(() => {
    olga = sample_term().olga
    _ = joined("federico.gomez", name: "Federico Gómez", domain: "dm.example.com")
    _ = joined("federico.gomez", name: "Federico Gómez", domain: "example.net")
    olga.send(Server.people.invite("Gabi Suárez", "gabi@example.com"))
    olga.send(Server.people.set_role(id_of(olga, "ana"), :organizer))
    olga.send(Server.people.set_disabled(id_of(olga, "eze"), true))
    tab = open_people(each("en", "es"), has_touch: each(false, true))
    heights = tab.bounding_boxes(css(".list > li > div")).map(it => it.height)
    for width in [360, 390, 412] {
      tab.resize(width, 740)
      expect not tab.overflows_horizontally(css("html, {names_and_addresses}"))

      // Each of these fits on a line, so none is taller than on a desktop.
      expect tab.bounding_boxes(css(".list > li > div")).map(it => it.height) == heights
      expect_buttons_in_reach(tab)
    }

    tab.click(css("button[aria-label$='@dm.example.com']:first-child"))
    expect tab.texts(css("section:first-child small")) == ["federico.gomez@example.net"]
  })
}

type Standing = waiting | invited | member | organizer | disabled
type WordLength = Int where 1 <= it <= 32
type LoginLength = Int where 1 <= it <= 58
type Width = Int where 360 <= it <= 1400
data Someone { standing: Standing, words: [WordLength; 2], login: LoginLength }

fn add(admin: TestClient, number: Int, someone: Someone) {
  name = UserName(someone.words.map(length => "M".repeat(length)).join(" "))
  login = "{number}".pad_end(someone.login, 'm')
  if someone.standing is :invited {
    admin.send(Server.people.invite(name, "{login}@example.com"))
    return
  }

  _ = joined(login, name: name)
  id = id_of(admin, login)
  match someone.standing {
    :member => admin.send(Server.people.set_role(id, :member))
    :organizer => admin.send(Server.people.set_role(id, :organizer))
    :disabled => admin.send(Server.people.set_disabled(id, true))
    else => {}
  }
}

// A name and an address take a line each. They may take more only if they have the list's whole
// width, where a word is broken only if it's too long for a line.
fn expect_whole(tab: BrowserTab) {
  expect not tab.overflows_horizontally(css("html, {names_and_addresses}"))
  line = tab.bounding_boxes(css(".list"))[0].width
  two_lines = tab.bounding_box(css(".list > li > div", showing: "admin@example.com")).height
  for box in tab.bounding_boxes(css(".list > li > div")) {
    expect (box.height - two_lines).abs() < 1.0 or box.width > line - 1.0
  }

  expect_buttons_in_reach(tab)
}

test "any name and address are shown whole, whatever the person's standing and the device" (
  people: [Someone; 3],
  widths: [Width; 2],
  is_spanish: Bool,
  has_touch: Bool,
) {
  set_time_limit(5m)
  play(() => {
    admin = signed_in("admin")
    for number, someone in people { add(admin, number, someone) }
    tab = open_people(if is_spanish { "es" } else { "en" }, has_touch)
    for width in [360, widths[0], widths[1]] {
      tab.resize(width, 740)
      expect_whole(tab)
    }
  })
}

test "an address of 70 characters wraps, and is whole" {
  set_time_limit(2m)
  play(() => {
    _ = joined("federico.gomez.".pad_end(58, 'm'), name: "Federico Gómez")
    tab = open_people(each("en", "es"), has_touch: each(false, true))
    tab.resize(360, 740)
    expect_whole(tab)
    [long, short] = tab.bounding_boxes(css(".list small")) else panic("two people are listed")
    expect long.height > short.height
  })
}
