// How what's typed or pasted in a list of ideas becomes names.
import test_tabs { BrowserTab, css }
import server/scenarios
import ../share/idea_entry { Separator, Shape, list_like }
import ../share/idea_names
import ../share/outline { IdeaName, Outline }
import ./helpers/accounts { signed_in }
import ./main { play }
import ./overview
import ./sample_term { sample_term }
import ./talks

with scenarios, test_tabs

const field = "Ideas it explains"

fn listed(tab: BrowserTab) -> List<Text> {
  tab.texts(css(".chip")).map(chip => Text(chip.strip_suffix(" ×") else chip))
}

// Enter is only pressed to end the last name, since in an empty field it would send the form.
fn list_names(tab: BrowserTab, text: Str, is_pasted: Bool) {
  if is_pasted { tab.paste(field, text) } else { tab.type(field, text) }
  if tab.value(field) != "" { tab.press("enter") }
}

test "a comma or a semicolon inside brackets is saved as part of the name" {
  play(() => {
    beto = sample_term().beto
    tab = beto.open_tab("/propose")
    tab.type("Title", "Derived functors")
    list_names(tab, "Tor(M, N), k[x, y]; H(G; Hom(A, B)), Ideal", is_pasted: each(false, true))
    tab.click("Propose")
    expect beto.send(Server.overview.plan()).unscheduled.last()?.explains
      == ["Tor(M, N)", "k[x, y]", "H(G; Hom(A, B))", "Ideal"]
  })
}

test "Enter, a line break or leaving the field ends a name, even with a bracket open" {
  play(() => {
    tab = signed_in("admin").open_tab("/propose")
    ending = each("enter", "tab", "\n", "\r\n")
    if ending is "enter" | "tab" {
      tab.type(field, "Ext(A, B")
      tab.press(ending)
      list_names(tab, "a), b", is_pasted: false)
    } else {
      tab.paste(field, "Ext(A, B{ending}a), b")
    }

    expect listed(tab) == ["Ext(A, B", "a)", "b"]
  })
}

test "a list of names comes out as it was meant, whether it's typed or pasted" (
  shapes: [Shape; 3],
  is_pasted: Bool,
) {
  play(() => {
    tab = signed_in("admin").open_tab("/propose")
    (names, text) = list_like(shapes)
    list_names(tab, text, is_pasted)
    expect listed(tab) == names
  })
}

test "quotes protect anything but a line break, and only those around a whole name are dropped" {
  play(() => {
    tab = signed_in("admin").open_tab("/propose")
    tab.paste(field, "\"a, b\"; x \"c; d\" y\t\"e\tf\", \"\", \"(g\", \"h\ni\", j")
    expect listed(tab) == ["a, b", `x "c; d" y`, "e f", "(g", `"h`, `i", j`]
  })
}

test "a paste goes where the caret is, and waits to be entered if it ends no name" {
  play(() => {
    tab = signed_in("admin").open_tab("/propose")
    tab.paste(field, "ring")
    expect listed(tab).is_empty() and tab.value(field) == "ring"
    for _ in 0..4 { tab.press("left") }
    tab.paste(field, "Ideal, Local ")
    expect listed(tab) == ["Ideal", "Local ring"] and tab.value(field) == ""
  })
}

fn open_with_three() -> BrowserTab {
  tab = signed_in("admin").open_tab("/propose")
  list_names(tab, `one, "a, b", three`, is_pasted: false)
  tab
}

test "a click puts a name back in the field, where it's corrected, kept or cleared" {
  play(() => {
    tab = open_with_three()
    tab.click(css(".chip", showing: "a, b"))
    expect listed(tab) == ["one", "three"] and tab.value(field) == "a, b" and tab.is_focused(field)

    (typed, key, names): (Text?, Text, List<Text>) = each(
      (none, "enter", ["one", "a, b", "three"]),
      (none, "tab", ["one", "a, b", "three"]),
      ("two", "enter", ["one", "two", "three"]),
      ("two", "tab", ["one", "two", "three"]),
      ("", "tab", ["one", "three"]),
    )

    if typed is some(text) { tab.type(field, text) }
    tab.press(key)
    expect listed(tab) == names and tab.value(field) == ""
  })
}

fn press_keys(tab: BrowserTab, text: Str) {
  for letter in text.chars {
    tab.press(if letter == ' ' { "space" } else { "{letter}" })
  }
}

test "a name keeps its comma or semicolon while it's corrected, and a new one ends it" {
  play(() => {
    term = sample_term()
    name = "Anillos{each(",", ";")} ideales y modulo"
    tab = term.caro.open_tab("/talks/{term.localization}/edit")
    list_names(tab, "\"{name}\"", is_pasted: false)
    tab.click("Save")

    tab.click("Edit")
    tab.click(css(".chip", showing: name))
    tab.press("s")
    tab.click("Save")
    expect tab.texts(css("#explains li")) == ["Local ring", "{name}s"]

    tab.click("Edit")
    tab.click(css(".chip", showing: name))
    tab.press("backspace")
    press_keys(tab, "s{each(",", ";")} Haz")
    tab.click("Save")
    expect tab.texts(css("#explains li")) == ["Local ring", "{name}s", "Haz"]
  })
}

test "only a comma that's added to a name ends it, wherever it's typed or pasted" {
  play(() => {
    tab = signed_in("admin").open_tab("/propose")
    list_names(tab, `"ñu é, b"`, is_pasted: false)
    tab.press("backspace")
    (lefts, added, names): (Int, Text, List<Text>) = each(
      (0, ",c", ["ñu é, b", "c"]),
      (0, "(c, d)", ["ñu é, b(c, d)"]),
      (4, ",x", ["ñu", "xé, b"]),
    )

    for _ in 0..lefts { tab.press("left") }
    if each(true, false) {
      tab.paste(field, added)
    } else {
      press_keys(tab, added[..1])
      if lefts > 0 { tab.press("home") }
      press_keys(tab, added[1..])
    }

    tab.press("tab")
    expect listed(tab) == names
  })
}

test "a name's comma that's deleted by mistake comes back with an undo, and ends nothing" {
  play(() => {
    tab = open_with_three()
    tab.click(css(".chip", showing: "a, b"))
    for _ in 0..3 { tab.press("backspace") }
    tab.press("ctrl+z")
    expect tab.value(field) == "a, b"
    press_keys(tab, "c,")
    expect listed(tab) == ["one", "a, bc", "three"]
  })
}

// None of these ends a name, though a bracket or a quote can uncover a comma that was inside it.
table Harmless | text: Str {
  letter       | "x"
  accented     | "ñ"
  space        | " "
  opening      | "("
  closing      | ")"
  quote        | "\""
}

type Key = left | right | home | backspace | delete
type Correction = press(Key) | type(Harmless) | paste(Harmless)
data Word { before: Harmless, separator: Separator }

test "correcting any name leaves one name, so long as no comma or semicolon is added" (
  words: [Word; 3],
  corrections: [Correction; 8],
) {
  set_time_limit(2m)
  play(() => {
    admin = signed_in("admin")
    name = IdeaName(words.map(it => "a{it.before.text}{it.separator.text}").join("") + "z")
    id = admin.send(Server.talks.propose(Outline { title: "Rings", explains: ["1", name, "3"] }))
    tab = admin.open_tab("/talks/{id}/edit")
    tab.click(css(".chip", showing: "z"))
    for correction in corrections {
      match correction {
        :press(key) => tab.press(key.name)
        :type(it) => press_keys(tab, it.text)
        :paste(it) => tab.paste(field, it.text)
      }

      expect listed(tab) == ["1", "3"]
    }

    corrected = idea_names.tidy(idea_entry.name(tab.value(field)))
    tab.click("Save")
    expect tab.texts(css("#explains li")) == ["1", corrected, "3"].filter(it => not it.is_blank())
  })
}

test "the keys reach each name, to correct or remove it" {
  play(() => {
    tab = open_with_three()
    tab.press("backspace")
    expect listed(tab) == ["one", "a, b"] and tab.value(field) == "three"
    tab.press("escape")
    expect listed(tab) == ["one", "a, b", "three"] and tab.value(field) == ""

    for key in ["left", "home", "right"] { tab.press(key) }
    expect tab.is_focused("Remove: a, b")
    key = each("delete", "enter", "backspace")
    tab.press(key)
    expect listed(tab) == ["one", "three"] and tab.is_focused(field)
    expect tab.value(field) == if key == "backspace" { "a, b" } else { "" }
  })
}

test "Enter takes a name that's listed already without sending the form, and then sends it" {
  play(() => {
    tab = open_with_three()
    tab.type("Title", "Counting")
    list_names(tab, "ONE", is_pasted: false)
    expect listed(tab) == ["one", "a, b", "three"] and tab.address() == "/propose"
    tab.press("enter")
    expect tab.texts(css("h1")) == ["Counting"]
  })
}

test "a name that's still being typed is saved by a click or a tap on the form's button" {
  play(() => {
    tab = signed_in("admin").open_tab("/propose")
    tab.type("Title", "Derived functors")
    tab.type(field, "Ext(A, B")
    if each(true, false) { tab.click("Propose") } else { tab.tap("Propose") }
    expect tab.texts(css("#explains li")) == ["Ext(A, B"]
  })
}

test "with no name in the field, Enter only adds an option that the speaker has moved to" {
  play(() => {
    tab = sample_term().beto.open_tab("/propose")
    list_names(tab, "Flat", is_pasted: false)
    match each(0..5) {
      0 => tab.click(field)
      1 => tab.type(field, "Flat,")
      2 => tab.type(field, "Flat; ")
      3 => tab.type(field, `""`)
      else => for key in ["x", "backspace"] { tab.press(key) }
    }

    moves = each(false, true)
    if moves { tab.press("down") }
    tab.press("enter")
    expect listed(tab) == if moves { ["Flat", "Ideal"] } else { ["Flat"] }
  })
}
