import test_tabs { css, open_blank_tab }
import server/scenarios
import ./account { signed_in }
import ./main { play }
import ./overview
import ./sample_term { sample_term }

with scenarios, test_tabs

test "a browser in Argentina gets the page in Spanish, and can switch" {
  play(() => {
    tab = open_blank_tab()
    tab.set_language("es-AR")
    tab.visit("/")
    expect tab.is_visible("Crear una cuenta")
    tab.click("English")
    expect tab.is_visible("Create an account")
  })
}

test "counts and the server's refusals are in Spanish too" {
  play(() => {
    term = sample_term()
    tab = term.dani.open_tab("/talks/{term.talk_ids[3]}?lang=es")
    expect tab.texts(css("#ranked .count"))[1..]
      == ["2 de 4 no la van a haber visto", "1 de 4 no la va a haber visto", "Nadie se la perdió"]
    tab.visit("/talks/{term.talk_ids[2]}/edit")
    expect tab.is_visible("Solo quien da una charla puede cambiarla.")
  })
}

test "a list of ideas that doesn't fit is refused and kept, with no English in the error" {
  play(() => {
    admin = signed_in("admin")
    tab = admin.open_tab("/propose?lang=es")
    (names, error): (List<Text>, Text) = each(
      (["Ideal", "x".repeat(81)], "Nombrá cada idea con hasta 80 caracteres."),
      (List.filled_by(41, n => "Lema {n}"), "Anotá como mucho 40 ideas."),
    )

    tab.type("Título", "Anillos")
    tab.paste(each("Ideas que explica", "Ideas que supone"), names.join(", "))
    tab.click("Proponer")
    expect not tab.screen().contains("Explains") and not tab.screen().contains("Assumes")
    expect tab.is_visible(error) and tab.texts(css(".chip")) == names.map(name => "{name} ×")
    expect admin.send(Server.overview.plan()).unscheduled.is_empty()
  })
}
