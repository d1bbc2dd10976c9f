// How what's typed or pasted in a list of ideas becomes names.
import test_tabs { BrowserTab, css }
import server/scenarios
import ../share/idea_entry { Shape, list_like }
import ./account { signed_in }
import ./main { play }
import ./overview
import ./sample_term { sample_term }

with scenarios, test_tabs

const field = "Ideas it explains"

fn listed(tab: BrowserTab) -> List<Text> {
  tab.texts(css(".chip")).map(chip => Text(chip.strip_suffix(" ×") else chip))
}

fn enter(tab: BrowserTab, text: Str, is_pasted: Bool) {
  if is_pasted { tab.paste(field, text) } else { tab.type(field, text) }
  if tab.value(field) != "" { tab.press("enter") }
}

test "a comma or a semicolon inside brackets is saved as part of the name" {
  play(() => {
    beto = sample_term().beto
    tab = beto.open_tab("/propose")
    tab.type("Title", "Derived functors")
    enter(tab, "Tor(M, N), k[x, y]; H(G; Hom(A, B)), Ideal", is_pasted: each(false, true))
    tab.click("Propose")
    expect beto.send(Server.overview.plan()).unscheduled.last()?.explains
      == ["Tor(M, N)", "k[x, y]", "H(G; Hom(A, B))", "Ideal"]
  })
}

test "Enter, a line break or leaving the field ends a name, even with a bracket open" {
  play(() => {
    tab = signed_in("admin").open_tab("/propose")
    ending = each("enter", "tab", "\n", "\r\n")
    if ending is "enter" | "tab" {
      tab.type(field, "Ext(A, B")
      tab.press(ending)
      enter(tab, "a), b", is_pasted: false)
    } else {
      tab.paste(field, "Ext(A, B{ending}a), b")
    }

    expect listed(tab) == ["Ext(A, B", "a)", "b"]
  })
}

test "a list of names comes out as it was meant, whether it's typed or pasted" (
  shapes: [Shape; 3],
) {
  play(() => {
    tab = signed_in("admin").open_tab("/propose")
    (names, text) = list_like(shapes)
    enter(tab, text, is_pasted: each(false, true))
    expect listed(tab) == names
  })
}
