expect key(" Módulo\u{a0}  LIBRE ") == key("modulo libre")
expect key("mo\u{301}dulo") == key("módulo")
expect key("GL(n, k)") == key("GL(n,k)")
expect key("Gröbner") == key("grobner") and key("Erdős") == key("Erdos")
expect key("anillo") != key("anillos")
expect key("p ≠ 2") != key("p = 2")
expect key("ℤ-módulo") != key("ℚ-módulo")

expect distinct(["Ideal  primo", "GL(n, k)", "ideal primo", "\u{a0}"])
  == ["Ideal primo", "GL(n, k)"]

// Each column is a way to type one letter or sign.
table Letter | ways: [Str] {
  a          | ["a", "A", "á", "Á", "a\u{301}"]
  a_bar      | ["ā", "Ā", "a\u{304}", "a\u{305}", "A\u{305}"]
  a_hat      | ["â", "Â", "a\u{302}", "A\u{302}", "ấ"]
  n          | ["n", "N", "ń", "Ǹ", "n\u{308}"]
  n_tilde    | ["ñ", "Ñ", "n\u{303}", "N\u{303}", "ñ"]
  sigma      | ["σ", "Σ", "σ", "Σ", "σ"]
  comma      | [",", ",", ",", ",", ","]
  equal      | ["=", "=", "=", "=", "="]
  unequal    | ["≠", "=\u{338}", "≠", "≠", "≠"]
}

const spaces: [Str] = ["", " ", " \u{200b} ", "\u{a0}", "\t\n"]

type Way = Int where 0 <= it < 5
data Keystroke { letter: Letter, way: Way, space: Way }

fn typed(strokes: [Keystroke]) -> Text {
  strokes.map(it => "{spaces[it.space]}{it.letter.ways[it.way]}").join("")
}

test "capitals, accents and spacing make no difference, and letters do" (
  a: List<Keystroke>,
  b: List<Keystroke>,
) {
  plain = a.map(it => Keystroke { ..it, way: 0, space: 0 })
  expect key(typed(a)) == key(typed(plain))
  expect (key(typed(a)) == key(typed(b))) == (a.map(it => it.letter) == b.map(it => it.letter))
}

// Joining two ideas hides a gap, while keeping two spellings apart only shows a needless flag.
test "no mark on a letter is ignored, but for the accents that people leave out of words" {
  (letter, mark) = (each("k", "A", "σ"), Char(each(0x300..0x340)))
  is_accent = "{mark}" is "\u{300}" | "\u{301}" | "\u{308}" | "\u{30b}" | "\u{327}"
  expect (key("type {letter}{mark}_n") == key("type {letter}_n")) == is_accent
}

test "tidying a name leaves it the same idea, and needs doing only once" (name: Text) {
  expect key(tidy(name)) == key(name) and tidy(tidy(name)) == tidy(name)
  expect tidy(name).char_count() <= name.char_count()
}

test "a list keeps each of its ideas once, in the order that they first come" (
  names: List<List<Keystroke>>,
) {
  var firsts = Map<List<Letter>, Text>()
  for name in names {
    short = name[..min(name.size, 2)]
    if not short.is_empty() {
      _ = firsts.get_or_insert(short.map(it => it.letter), tidy(typed(short)))
    }
  }

  expect distinct(names.map(name => typed(name[..min(name.size, 2)]))) == firsts.values()
}
