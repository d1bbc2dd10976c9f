// Made-up lists of names, as a speaker would write them.

pub table Bracket | opens: Str | closes: Str {
  round           | "("        | ")"
  square          | "["        | "]"
  brace           | "\{"       | "}"
}

pub table Separator | text: Str {
  comma             | ", "
  semicolon         | ";"
}

// One pair of brackets, which needn't match, with a separator on each side of the next pair.
pub data Layer { first: Bracket, last: Bracket, separator: Separator }
pub type Layers = List<Layer> where 1 <= it.size <= 3

// `stray` closes a bracket that was never opened. A name in quotes leaves one open.
pub data Shape { stray: Bracket?, layers: Layers, in_quotes: Bracket?, ending: Separator }

fn name_like(number: Int, shape: Shape) -> Text {
  var inside = ""
  for it in shape.layers {
    inside = "{it.first.opens}a{it.separator.text}b{inside}{it.separator.text}c{it.last.closes}"
  }

  tail = shape.in_quotes.map(bracket => ", {bracket.opens}d") else ""
  "F{number}{shape.stray?.closes else ""}{inside}{tail}"
}

// Gives the names, and the text that lists them. The last is a plain one.
pub fn list_like(shapes: [Shape]) -> (List<Text>, Text) {
  var names = List<Text>(), text = ""
  for number, shape in shapes {
    name = name_like(number, shape)
    text.add(if shape.in_quotes is none { name } else { "\"{name}\"" })
    text.add(shape.ending.text)
    names.push(name)
  }

  (names + ["Last"], "{text}Last")
}

test "a list is split into the names that were meant" (shapes: List<Shape>) {
  (names, text) = list_like(shapes)
  entry = split(text)
  expect entry.ended + [name(entry.rest)] == names
}

test "typing a letter at a time gives what pasting does" (picks: List<u8>) {
  letters = `ab ,;()[]{}"` + "\t\n"
  var text = "", ended = List<Text>(), field = ""
  for pick in picks {
    at = Int(pick) % letters.size
    text.add(letters[at..at + 1])
    entry = split(field + letters[at..at + 1])
    ended.extend(entry.ended)
    field = entry.rest
  }

  expect split(text) == Entry { ended, rest: field }
}

expect split("[0, 1), ]a, b") == Entry { ended: ["[0, 1)", "]a"], rest: " b" }
expect split("f(a\tb, c") == Entry { ended: ["f(a", "b"], rest: " c" }
expect split(`f(")", b), c`) == Entry { ended: [`f(")", b)`], rest: " c" }
