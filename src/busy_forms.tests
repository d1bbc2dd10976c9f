// A form that's being saved takes nothing more, and has to say so.
import test_tabs { css }
import server/scenarios { wait }
import ../share/outline { Outline }
import ./helpers/accounts { signed_in }
import ./main { play }
import ./talks

with scenarios, test_tabs

const refusal = "The form was busy, so it didn’t take what you pasted."

test "a list that's pasted while a talk is being proposed is refused, with the reason" {
  play(() => {
    tab = signed_in("admin").open_tab("/propose")
    tab.type("Title", "Tensor products")
    tab.set_network(:late_request(3s))
    tab.click("Propose")
    tab.paste("Ideas it explains", "Haz, Cuerpo")
    wait(3s)
    expect tab.texts(css("h1")) == ["Tensor products"] and tab.is_visible(refusal)
  })
}

test "a pasted list is refused while the saved talk's page loads, but not once that's given up" {
  set_time_limit(2m)
  play(() => {
    admin = signed_in("admin")
    id = admin.send(Server.talks.propose(Outline { title: "Rings" }))
    (path, button): (Text, Text) = each(("/propose", "Propose"), ("/talks/{id}/edit", "Save"))
    tab = admin.open_tab(path)
    tab.type("Title", "Tensor products")
    tab.set_network(:late_reply(3s), only: "/_calls/overview/plan")
    tab.click(button)
    wait(1s)
    goes_back = each(false, true)
    if goes_back {
      tab.back()
      wait(10s)
    }

    tab.paste("Ideas it explains", "Haz, Cuerpo")
    expect tab.is_visible(refusal) != goes_back
    expect tab.count(css(".chip")) == if goes_back { 2 } else { 0 }
  })
}

test "in any form, what's pasted during a save is still there afterward, or else is refused" {
  set_time_limit(2m)
  play(() => {
    admin = signed_in("admin")
    id = admin.send(Server.talks.propose(Outline { title: "Rings" }))
    (path, fields, button): (Text, List<Text>, Text) = each(
      ("/propose", ["Title", "Ideas it explains"], "Propose"),
      ("/talks/{id}/edit", ["Summary and references", "Ideas it assumes"], "Save"),
      ("/people", ["Their name", "Their email"], "Invite"),
      ("/weeks", ["Name"], "Save"),
      ("/account", ["Your name"], "Save name"),
    )

    tab = admin.open_tab(path)
    for field in fields { tab.type(field, "a@example.com") }
    tab.set_network(:late_request(3s))
    tab.click(button)
    tab.paste(fields[each(0..fields.size)], "Haz, Cuerpo")
    wait(3s)
    is_kept = tab.screen().contains("Haz") and tab.screen().contains("Cuerpo")
    expect is_kept != tab.screen().contains(refusal)
  })
}
