// The organizer goes by a name and an address, so the People screen has to show both whole.
import calls { Edit }
import test_tabs { BrowserTab, css, open_blank_tab }
import server/scenarios { anonymous, checkpoint }
import ./account { UserName, mailed_code, sign_in_by_form }
import ./main { play }
import ./people { id_of }
import ./sample_term { sample_term }

with scenarios, test_tabs

const names_and_addresses = ".list > li > div, .list > li > div > *"

fn join(name: UserName, login: Str, domain: Str) {
  (email, since) = ("{login}@{domain}", checkpoint())
  _ = anonymous().post_call(Server.account.join(name, email, "a-password", none))
  code = mailed_code(login, since, domain: domain)
  _ = anonymous().post_call(Server.account.join(name, email, "a-password", code))
}

fn open_people(language: Str, has_touch: Bool) -> BrowserTab {
  tab = open_blank_tab()
  if has_touch { tab.add_touch_screen() }
  tab.visit("/")
  sign_in_by_form(tab, "admin", "a-password")
  tab.visit("/people?lang={language}")
  tab
}

// Pointing at a button fails if it's covered, or can't be scrolled to.
fn expect_buttons_in_reach(tab: BrowserTab) {
  for email in tab.texts(css(".list small")) {
    buttons = "button[aria-label$=': {email}']"
    for place in 1..=tab.count(css(buttons)) { tab.hover(css("{buttons}:nth-child({place})")) }
  }
}

test "on a phone, the organizer can tell two people of one name apart, and let in the right one" {
  set_time_limit(3m)
  play(() => {
    olga = sample_term().olga
    join("Federico Gómez", "federico.gomez", "dm.example.com")
    join("Federico Gómez", "federico.gomez", "example.net")
    olga.send(Server.people.invite("Gabi Suárez", "gabi@example.com"))
    olga.send(Server.people.set_role(id_of(olga, "ana"), :organizer))
    olga.send(Server.people.set_disabled(id_of(olga, "eze"), true))
    tab = open_people(each("en", "es"), has_touch: each(false, true))
    heights = tab.bounding_boxes(css(".list > li > div")).map(it => it.height)
    for width in [360, 390, 412] {
      tab.resize(width, 740)
      expect not tab.overflows_horizontally(css("html, {names_and_addresses}"))

      // Each of these fits on a line, so none is taller than on a desktop.
      expect tab.bounding_boxes(css(".list > li > div")).map(it => it.height) == heights
      expect_buttons_in_reach(tab)
    }

    tab.click(css("button[aria-label$='@dm.example.com']:first-child"))
    expect tab.texts(css("section:first-child small")) == ["federico.gomez@example.net"]
  })
}
