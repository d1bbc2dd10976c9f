// Where one name ends and the next begins, in what a speaker types or pastes.
import ./idea_names

// `rest` is the name that hasn't been ended yet, just as it was typed.
pub data Entry { ended: List<Text>, rest: Text }

// A line break always ends a name. Outside double quotes a tab does too, and so does a comma or a
// semicolon if no bracket is open. Any closing bracket closes the latest open one, as in "[0, 1)".
pub fn split(text: Str) -> Entry {
  var ended = List<Text>(), rest = "", open_brackets = 0, is_quoted = false
  for letter in text.chars {
    is_separator = letter == '\t' or (letter is ',' | ';' and open_brackets == 0)
    if is_line_break(letter) or (is_separator and not is_quoted) {
      ended.push(name(rest))
      (rest, open_brackets, is_quoted) = ("", 0, false)
      continue
    }

    rest.push_char(letter)
    match letter {
      '"' => is_quoted = not is_quoted
      '(' | '[' | '{' if not is_quoted => open_brackets += 1
      ')' | ']' | '}' if not is_quoted and open_brackets > 0 => open_brackets -= 1
      else => {}
    }
  }

  Entry { ended, rest }
}

fn is_line_break(letter: Char) -> Bool {
  letter is '\n'..='\r' | '\u{85}' | '\u{2028}' | '\u{2029}'
}

// Quotes around a whole name aren't part of it.
pub fn name(typed: Str) -> Text {
  tidy = idea_names.tidy(typed)
  tidy.strip_prefix("\"")?.strip_suffix("\"") else tidy
}
