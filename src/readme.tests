// The example in README.md, step by step. Change them together.
import test_tabs { BrowserTab, css, open_tab }
import server/scenarios { checkpoint }
import ./helpers/accounts { mailed_code, sign_in_by_form }
import ./helpers/screens { counts }
import ./main { play }

with scenarios, test_tabs

fn propose(tab: BrowserTab, title: Str, field: Str, ideas: Str) {
  tab.click("Plan")
  tab.click("Propose a talk")
  tab.type("Title", title)
  tab.type(field, ideas)
  tab.click("Propose")
}

test "the README's example goes from an empty seminar to a speaker's ranked ideas" {
  set_time_limit(2m)
  play(() => {
    tab = open_tab("/?lang=en")
    sign_in_by_form(tab, "admin", "a-password")
    tab.click("Weeks")
    tab.type("Number of weeks", "3")
    tab.click("Add")

    since = checkpoint()
    tab.click("People")
    for name in ["Ana", "Beto"] {
      tab.type("Their name", name)
      tab.type("Their email", "{name.lower_ascii()}@example.com")
      tab.click("Invite")
    }

    propose(tab, "Rings", "Ideas it explains", "Ideal")
    propose(tab, "Modules", "Ideas it explains", "Module")
    propose(tab, "Localization", "Ideas it assumes", "Module, Ideal, Universal property")
    tab.click("Order")
    for title in ["Rings", "Modules", "Localization"] {
      tab.click("Give “{title}” the first open week")
    }

    tab.click("Save order")

    ana = open_tab("/reset#{mailed_code("ana", since)}", browser: "private window")
    ana.type("Password", "a-password")
    ana.click("Set password")
    ana.click("Sign in with it")
    sign_in_by_form(ana, "ana", "a-password")
    ana.click(css("#coming li:first-child .away"))

    tab.click("Plan")
    tab.click("Localization")
    expect tab.texts(css("#ranked h2, #unexplained h2"))
      == ["What needs a recap", "Nobody has explained these yet"]
    expect counts(tab, "ranked")
      == ["Ideal: 1 of 2 won’t have heard it", "Module: Nobody has missed it"]
    expect tab.texts(css("#ranked .who")) == ["Ana"]
    expect counts(tab, "unexplained") == ["Universal property: 2 of 2 won’t have heard it"]
    expect tab.texts(css(".suggested-earlier")) == ["A recap of it is suggested for “Modules”"]
  })
}
