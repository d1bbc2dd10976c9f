import calls { Edit }
import test_tabs { BrowserTab, css }
import server/scenarios { wait }
import ../share/outline { Outline }
import ./helpers/accounts { signed_in }
import ./helpers/screens { enter, open_talk }
import ./main { play }
import ./overview
import ./sample_term { sample_term }
import ./talks

with scenarios, test_tabs

test "a member proposes a talk, with new ideas and one that's in use" {
  play(() => {
    term = sample_term()
    tab = term.beto.open_tab("/propose")
    tab.type("Title", "Tensor products")
    enter(tab, "Ideas it explains", "Ring")  // Enter doesn't take "Local ring" for it.
    enter(tab, "Ideas it explains", `"Tor(M, N)"`)
    tab.type("Ideas it assumes", "exa")
    expect tab.texts(css("[role=option]")) == ["exa new idea", "Exact sequence explained on Mar 11"]
    tab.click(css("[role=option]:last-child"))
    tab.set_network(each(:ok, :lost_reply(1)))
    tab.click("Propose")
    wait(45s)

    expect tab.texts(css("h1")) == ["Tensor products"]
    expect tab.texts(css(".chips li")) == ["Exact sequence", "Ring", "Tor(M, N)"]
    expect term.olga.send(Server.overview.plan()).unscheduled.size == 2
  })
}

test "a speaker's mistakes are explained, and what they typed stays" {
  play(() => {
    term = sample_term()
    tab = open_talk(term.caro, term.localization)
    tab.click("Edit")
    enter(tab, "Ideas it explains", "x".repeat(81))
    expect tab.has_text(css(".field-error"), "each of up to 80 characters")
    tab.click("Remove: {"x".repeat(81)}")
    enter(tab, "Ideas it explains", "module")
    tab.click("Save")
    expect tab.is_visible("A talk can't both explain and assume “Module”.")

    tab.click(css(".picker + .picker .chip:first-of-type .chip-remove"))
    tab.click("Save")
    expect tab.texts(css("#explains li")) == ["Local ring", "Module"]
    expect tab.texts(css("#ranked h3")) == ["Prime ideal", "Exact sequence"]
  })
}

test "an edit from another device is kept beside this one's" {
  play(() => {
    term = sample_term()
    id = term.localization
    tab = term.caro.open_tab("/talks/{id}/edit")
    enter(tab, "Ideas it explains", "Fraction")
    seen = term.caro.send(Server.talks.outline_of(id))
    _ = term.caro.send(Server.talks.revise(id, Edit.of(seen, Outline {
      ..seen,
      title: "Fractions",
    })))

    tab.click("Save")
    expect tab.address() == "/talks/{id}/edit"
    tab.click("Save")
    expect tab.texts(css("h1")) == ["Fractions"]
    expect tab.texts(css("#explains li")) == ["Local ring", "Fraction"]
  })
}

test "only its speaker can open a talk's editor, and delete it while it has no week" {
  play(() => {
    term = sample_term()
    other = open_talk(term.ana, term.primary_decomposition)
    expect not other.is_visible("Edit")
    other.visit("/talks/{term.primary_decomposition}/edit")
    expect other.is_visible("Only its speaker can change a talk.")
    other.visit("/talks/{term.nullstellensatz}/edit")
    expect other.is_visible("Save") and not other.is_visible("Delete this talk")

    tab = term.eze.open_tab("/talks/{term.primary_decomposition}/edit")
    tab.click("Delete this talk")
    tab.click("Delete")
    expect tab.address() == "/" and term.eze.send(Server.overview.plan()).unscheduled.is_empty()
  })
}

// The last two leave by a link in the navigation.
type Trip = reload | back_and_forward | link_and_back(Text) | link_and_address(Text)

fn go_away_and_return(tab: BrowserTab, trip: Trip) {
  match trip {
    :reload => tab.reload()
    :back_and_forward => {
      tab.back()
      tab.forward()
    }
    :link_and_back(link) => {
      tab.click(link)
      tab.back()
    }
    :link_and_address(link) => {
      address = tab.address()
      tab.click(link)
      tab.visit(address)
    }
  }
}

test "all that's entered in a talk's form is kept until it's saved" {
  play(() => {
    term = sample_term()
    rings = Outline { title: "Rings", summary: "Chapter 3", explains: ["Unit"], assumes: ["Group"] }
    blank = term.caro.send(Server.talks.propose(Outline { title: "Untitled" }))
    (path, button) = each(("/propose", "Propose"), ("/talks/{blank}/edit", "Save"))
    tab = term.caro.open_tab(path)
    tab.type("Title", rings.title)
    enter(tab, "Ideas it explains", "Unit")
    enter(tab, "Ideas it assumes", "Group")
    tab.type("Summary and references", rings.summary)
    go_away_and_return(tab, each(:reload, :link_and_back("Ideas"), :link_and_address("Plan")))
    tab.click(button)

    saved = term.caro.send(Server.overview.plan()).unscheduled.last() else panic("one waits")
    expect term.caro.send(Server.talks.outline_of(saved.id)) == rings
    tab.visit("/propose")
    expect tab.value("Title") == "" and tab.count(css(".chip")) == 0
  })
}

test "a name that's still being typed is kept through a reload, and through Back and Forward" {
  play(() => {
    tab = signed_in("admin").open_tab("/")
    tab.click("Propose a talk")
    tab.type("Title", "Tensor products")
    tab.type("Ideas it explains", "Producto tensorial")
    go_away_and_return(tab, each(:reload, :back_and_forward))
    tab.click("Propose")
    expect tab.texts(css("#explains li")) == ["Producto tensorial"]
  })
}

test "whichever field a speaker was in, a trip away loses nothing that Save would have saved" {
  set_time_limit(2m)
  play(() => {
    admin = signed_in("admin")
    before = Outline { title: "Rings", explains: ["Unit"], assumes: ["Group"] }
    ids = [0, 1].map(_ => admin.send(Server.talks.propose(before)))
    label = each("Title", "Summary and references", "Ideas it explains", "Ideas it assumes")
    is_correcting = label.starts_with("Ideas") and each(false, true)
    for number, id in ids {
      tab = admin.open_tab("/talks/{id}")
      tab.click("Edit")
      if is_correcting { tab.press_in(label, "backspace") }
      tab.type(label, "Haz")
      if number == 1 {
        go_away_and_return(tab, each(:reload, :back_and_forward, :link_and_back("Plan")))
      }

      tab.click("Save")
    }

    saved = ids.map(id => admin.send(Server.talks.outline_of(id)))
    expect saved[1] == saved[0] and saved[0] != before
  })
}

test "cancelling a talk's form discards what was entered" {
  play(() => {
    term = sample_term()
    path = each("/propose", "/talks/{term.localization}/edit")
    tab = term.caro.open_tab(path)
    before = tab.texts(css(".chip"))
    enter(tab, "Ideas it explains", "Fraction")
    tab.click("Cancel")
    tab.visit(path)
    expect tab.texts(css(".chip")) == before
  })
}

test "a list of ideas is either saved whole, or else refused and kept whole" {
  set_time_limit(2m)
  play(() => {
    tab = signed_in("admin").open_tab("/propose")
    (count, longest) = each((40, 80), (41, 80), (2, 81))
    names = List.filled_by(count, n => if n == 0 { "x".repeat(longest) } else { "Lemma {n}" })
    tab.type("Title", "Tensor products")
    tab.type(each("Ideas it explains", "Ideas it assumes"), names.join(", "))
    if each(true, false) { tab.press("enter") }
    tab.click("Propose")

    if count <= 40 and longest <= 80 {
      expect tab.texts(css(".chips li")) == names
    } else {
      expect tab.texts(css(".chip")) == names.map(name => "{name} ×")
      expect tab.count(css(".picker .field-error")) > 0
      expect signed_in("admin").send(Server.overview.plan()).unscheduled.is_empty()
    }
  })
}
