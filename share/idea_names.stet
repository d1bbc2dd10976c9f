// Ideas are known by their names, which each speaker types in their own way.
import text_search
import unicode

// Two names are the same idea if they have the same key. `fold` would drop every mark, but in
// algebra a bar, a tilde or a hat makes another object, so it's only given the letters.
pub fn key(name: Str) -> Text {
  var found = "", letters = ""
  for letter in unicode.nfd(name).chars {
    if is_ignored(letter) { continue }
    if letter is '\u{300}'..='\u{36f}' {
      found.add(text_search.fold(letters))
      found.push_char(if letter == overline { macron } else { letter })
      letters.clear()
    } else {
      letters.push_char(letter)
    }
  }

  found + text_search.fold(letters)
}

// These are two ways to type a bar.
const macron: Char = '\u{304}'
const overline: Char = '\u{305}'

// Spaces, what can't be seen, and the accents that people leave out of words: à, á, ä, ő and ç.
fn is_ignored(letter: Char) -> Bool {
  letter.is_space()
    or unicode.is_default_ignorable(letter)
    or letter is '\u{300}' | '\u{301}' | '\u{308}' | '\u{30b}' | '\u{327}'
}

// Leaves one plain space between the words, and none around them. Text that's pasted from a paper
// often has other kinds.
pub fn tidy(name: Str) -> Text {
  var spaced = ""
  for letter in name.chars {
    spaced.push_char(if letter.is_space() { ' ' } else { letter })
  }

  spaced.words().list().join(" ")
}

pub fn is_among(name: Str, names: [Text]) -> Bool {
  claim result == any other in names { key(other) == key(name) }

  wanted = key(name)
  names.any(other => key(other) == wanted)
}

pub spec fn are_distinct(names: [Text]) -> Bool {
  every j in 0..names.size {
    every i in 0..j { key(names[i]) != key(names[j]) }
  }
}

// Keeps the first spelling of each idea.
pub fn each_once(names: [Text]) -> List<Text> {
  claim are_distinct(result)
  claim every name in result { names.has(name) }
  claim every name in names {
    any kept in result { key(kept) == key(name) }
  }

  // Ties in a ranking go by the speaker's order.
  claim if are_distinct(names) { result == names }

  var kept = List<Text>(), keys = Set<Text>()
  for at, name in names {
    invariant are_distinct(kept) and every it in kept { names[..at].has(it) and keys.has(key(it)) }
    invariant every found in keys {
      any it in kept { key(it) == found }
    }

    invariant every it in names[..at] { keys.has(key(it)) }
    invariant if are_distinct(names) { kept == names[..at] }

    if keys.add(key(name)) { kept.push(name) }
  }

  kept
}

// Tidies what was typed, and leaves out repeats and names with no letters.
pub fn distinct(names: [Text]) -> List<Text> {
  each_once(names).filter(name => not key(name).is_empty()).map(tidy)
}
