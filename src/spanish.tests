import calls { Edit }
import test_tabs { css, open_blank_tab }
import server/scenarios { wait }
import ../share/outline { Outline }
import ./helpers/accounts { signed_in }
import ./helpers/screens { enter }
import ./main { play }
import ./overview
import ./recap_time
import ./sample_term { sample_term }
import ./talks

with scenarios, test_tabs

test "a browser in Argentina gets the page in Spanish, and can switch" {
  play(() => {
    tab = open_blank_tab()
    tab.set_language("es-AR")
    tab.visit("/")
    expect tab.is_visible("Crear una cuenta")
    tab.click("English")
    expect tab.is_visible("Create an account")
  })
}

test "counts and the server's refusals are in Spanish too" {
  play(() => {
    term = sample_term()
    tab = term.dani.open_tab("/talks/{term.noetherian_rings}?lang=es")
    expect tab.texts(css("#ranked .count"))[1..]
      == ["2 de 4 no la van a haber visto", "1 de 4 no la va a haber visto", "Nadie se la perdió"]
    tab.visit("/talks/{term.localization}/edit")
    expect tab.is_visible("Solo quien da una charla puede cambiarla.")
  })
}

test "a talk's time and its suggestion are in Spanish, and so are their refusals" {
  play(() => {
    term = sample_term()
    tab = term.dani.open_tab("/?lang=es")
    expect tab.texts(css(".outlook > *"))
      == ["24 lagunas ahora", "11 si se aceptan todas las sugerencias"]
    expect tab.texts(css(".suggested"))[0] == "Se sugiere: Prime ideal y Module"

    tab.visit("/talks/{term.noetherian_rings}")
    expect tab.is_visible("En 10 minutos, cierra 3 lagunas acá y 1 en charlas posteriores.")
    enter(tab, "Minutos disponibles", "31")
    expect tab.screen().contains("Reservá de 0 a 30 minutos enteros para repasos.")

    tab.set_network(:late_request(5s))
    tab.click("Agregar estos repasos")
    term.dani.send(Server.recap_time.set_ruled_out(term.noetherian_rings, "ideal", true))
    tab.set_network(:ok)
    wait(20s)
    expect tab.screen().contains("No se agregó nada, porque descartaste “Ideal”.")
  })
}

test "a list of ideas that doesn't fit is refused and kept, with no English in the error" {
  play(() => {
    admin = signed_in("admin")
    tab = admin.open_tab("/propose?lang=es")
    (names, error): (List<Text>, Text) = each(
      (["Ideal", "x".repeat(81)], "Nombrá cada idea con hasta 80 caracteres."),
      (List.filled_by(41, n => "Lema {n}"), "Anotá como mucho 40 ideas."),
    )

    tab.type("Título", "Anillos")
    tab.paste(each("Ideas que explica", "Ideas que supone"), names.join(", "))
    tab.click("Proponer")
    expect not tab.screen().contains("Explains") and not tab.screen().contains("Assumes")
    expect tab.is_visible(error) and tab.texts(css(".chip")) == names.map(name => "{name} ×")
    expect admin.send(Server.overview.plan()).unscheduled.is_empty()
  })
}

// The form falls back on these names for a part of the draft that no element stands for.
const names_in_code: [Str] = ["Title", "Summary", "Explains", "Assumes"]

test "whatever stops a talk's form, no field is called by its name in the code" {
  set_time_limit(2m)
  play(() => {
    admin = signed_in("admin")
    saved = Outline { title: "Anillos", summary: "Uno", explains: ["Ideal"], assumes: ["Grupo"] }
    id = admin.send(Server.talks.propose(saved))
    tab = admin.open_tab("/talks/{id}/edit?lang=es")
    (label, elsewhere) = each(
      ("Título", Outline { ..saved, title: "Cuerpos" }),
      ("Resumen y bibliografía", Outline { ..saved, summary: "Dos" }),
      ("Ideas que explica", Outline { ..saved, explains: ["Cuerpo"] }),
      ("Ideas que supone", Outline { ..saved, assumes: [] }),
    )

    match each(0..3) {
      0 => tab.paste(label, "x".repeat(2_001) + ",")
      1 => tab.paste(label, List.filled_by(400, n => "Lema {n}").join(","))
      else => {
        tab.paste(label, "Haz,")
        _ = admin.send(Server.talks.revise(id, Edit.of(saved, elsewhere)))
        wait(5s)
      }
    }

    tab.click("Guardar")
    expect tab.address().contains("/edit") and tab.count(css(".field-error, .form-error")) > 0
    expect names_in_code.filter(name => tab.screen().contains(name)).is_empty()
  })
}
