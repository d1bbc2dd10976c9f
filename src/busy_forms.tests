// A form that's being saved takes nothing more, and has to say so.
import test_tabs { css }
import server/scenarios { wait }
import ./account { signed_in }
import ./main { play }

with scenarios, test_tabs

const refusal = "The form was busy, so it didn’t take what you pasted."

test "a list that's pasted while a talk is being proposed is refused, with the reason" {
  play(() => {
    tab = signed_in("admin").open_tab("/propose")
    tab.type("Title", "Tensor products")
    tab.set_network(:late_request(3s))
    tab.click("Propose")
    tab.paste("Ideas it explains", "Haz, Cuerpo")
    wait(3s)
    expect tab.texts(css("h1")) == ["Tensor products"] and tab.is_visible(refusal)
  })
}
