import test_tabs { css, open_blank_tab }
import server/scenarios
import ./main { play }
import ./sample_term { sample_term }

with scenarios, test_tabs

test "a browser in Argentina gets the page in Spanish, and can switch" {
  play(() => {
    tab = open_blank_tab()
    tab.set_language("es-AR")
    tab.visit("/")
    expect tab.is_visible("Crear una cuenta")
    tab.click("English")
    expect tab.is_visible("Create an account")
  })
}

test "counts and the server's refusals are in Spanish too" {
  play(() => {
    term = sample_term()
    tab = term.dani.open_tab("/talks/{term.talk_ids[3]}?lang=es")
    expect tab.texts(css("#ranked .count"))[1..]
      == ["2 de 4 no la van a haber visto", "1 de 4 no la va a haber visto", "Nadie se la perdió"]
    tab.visit("/talks/{term.talk_ids[2]}/edit")
    expect tab.is_visible("Solo quien da una charla puede cambiarla.")
  })
}
