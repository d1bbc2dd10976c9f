// Ideas are known by their names, which each speaker types in their own way.
import text_search

// Two names are the same idea if they have the same key.
pub fn key(name: Str) -> Text { text_search.fold(without_spaces(name)) }

fn without_spaces(name: Str) -> Text {
  var letters = ""
  for letter in name.chars {
    if not letter.is_space() { letters.push_char(letter) }
  }

  letters
}

// Leaves one plain space between the words, and none around them. Text that's pasted from a paper
// often has other kinds.
pub fn tidy(name: Str) -> Text {
  var spaced = ""
  for letter in name.chars {
    spaced.push_char(if letter.is_space() { ' ' } else { letter })
  }

  spaced.words().list().join(" ")
}

pub fn is_among(name: Str, names: [Text]) -> Bool {
  claim result == any other in names { key(other) == key(name) }

  wanted = key(name)
  names.any(other => key(other) == wanted)
}

// Tidies each name, and keeps the first spelling of each idea.
pub fn distinct(names: [Text]) -> List<Text> {
  var kept = List<Text>(), keys = Set<Text>()
  for name in names {
    if not key(name).is_empty() and keys.add(key(name)) { kept.push(tidy(name)) }
  }

  kept
}
