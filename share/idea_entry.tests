// Made-up lists of names, as a speaker would write them.

pub table Bracket | opens: Str | closes: Str {
  round           | "("        | ")"
  square          | "["        | "]"
  brace           | "\{"       | "}"
}

pub table Separator | text: Str {
  comma             | ", "
  semicolon         | ";"
}

// One pair of brackets, which needn't match, with a separator on each side of the next pair.
pub data Layer { first: Bracket, last: Bracket, separator: Separator }
pub type Layers = List<Layer> where 1 <= it.size <= 3

// `stray` closes a bracket that was never opened. A name in quotes leaves one open.
pub data Shape { stray: Bracket?, layers: Layers, in_quotes: Bracket?, ending: Separator }

fn name_like(number: Int, shape: Shape) -> Text {
  var inside = ""
  for it in shape.layers {
    inside = "{it.first.opens}a{it.separator.text}b{inside}{it.separator.text}c{it.last.closes}"
  }

  tail = shape.in_quotes.map(bracket => ", {bracket.opens}d") else ""
  "F{number}{shape.stray?.closes else ""}{inside}{tail}"
}

// Gives the names, and the text that lists them. The last is a plain one.
pub fn list_like(shapes: [Shape]) -> (List<Text>, Text) {
  var names = List<Text>(), text = ""
  for number, shape in shapes {
    name = name_like(number, shape)
    text.add(if shape.in_quotes is none { name } else { "\"{name}\"" })
    text.add(shape.ending.text)
    names.push(name)
  }

  (names + ["Last"], "{text}Last")
}
