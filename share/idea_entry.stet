// Where one name ends and the next begins, in what a speaker types or pastes.
import ./idea_names

// `rest` is the name that hasn't been ended yet, just as it was typed.
pub data Entry { ended: List<Text>, rest: Text }

// What's in the field. `kept` has the places of the commas and semicolons that came with a name
// which was put back there to be corrected.
pub data Typed { text: Text = "", kept: List<Int> = [] }

pub fn reopened(name: Str) -> Typed {
  places = List.filled_by(name.size, at => at)
  Typed { text: name, kept: places.filter(at => name[at] is ',' | ';') }
}

// The field once its bytes `from..to` have been replaced.
pub fn Typed.replaced(self, from: Int, to: Int, text: Str) -> Typed {
  changed = @text[..from] + text + @text[to..]
  Typed { text: changed, kept: @kept_around(from, to, changed) }
}

// The field once a key has changed its text. What still begins or ends it is taken to have stayed.
pub fn Typed.changed_to(self, text: Str) -> Typed {
  shorter = min(@text.size, text.size)
  var start = 0, end = 0
  while start < shorter and @text[start] == text[start] { start += 1 }
  while start + end < shorter and @text[@text.size - 1 - end] == text[text.size - 1 - end] {
    end += 1
  }

  Typed { text, kept: @kept_around(start, @text.size - end, text) }
}

fn Typed.kept_around(self, from: Int, to: Int, changed: Str) -> List<Int> {
  @kept.filter(at => at < from)
    + @kept.filter(at => at >= to).map(at => at + changed.size - @text.size)
}

// A line break always ends a name. Outside double quotes a tab does too, and so does a comma or a
// semicolon if no bracket is open. Any closing bracket closes the latest open one, as in "[0, 1)".
// A comma or a semicolon at one of the `kept` places never ends a name.
pub fn split(text: Str, kept: [Int] = []) -> Entry {
  var ended = List<Text>(), rest = "", open_brackets = 0, is_quoted = false, at = 0
  for letter in text.chars {
    may_end = open_brackets == 0 and not kept.has(at)
    at += letter.utf8_size()
    is_separator = letter == '\t' or (letter is ',' | ';' and may_end)
    if is_line_break(letter) or (is_separator and not is_quoted) {
      ended.push(name(rest))
      (rest, open_brackets, is_quoted) = ("", 0, false)
      continue
    }

    rest.push_char(letter)
    match letter {
      '"' => is_quoted = not is_quoted
      '(' | '[' | '{' if not is_quoted => open_brackets += 1
      ')' | ']' | '}' if not is_quoted and open_brackets > 0 => open_brackets -= 1
      else => {}
    }
  }

  Entry { ended, rest }
}

fn is_line_break(letter: Char) -> Bool {
  letter is '\n'..='\r' | '\u{85}' | '\u{2028}' | '\u{2029}'
}

// Quotes around a whole name aren't part of it.
pub fn name(typed: Str) -> Text {
  tidy = idea_names.tidy(typed)
  tidy.strip_prefix("\"")?.strip_suffix("\"") else tidy
}
