// The name that's being typed, pasted or corrected in a list of ideas, up to when it's ended.
import ../../share/idea_entry { Typed }

// `names` may be empty. They take the place of `corrected`, if that was being corrected.
pub data Ended { names: List<Text>, corrected: Text? }

pub helper name_entry(on.end: Ended) {
  var typed = Typed {}
  var is_undoing = false
  pub var correcting: Text? = none  // This name is back in the field, and stays listed meanwhile.
  pub live text = @typed.text
  pub live name = idea_entry.name(@typed.text)
  pub live is_idle = @typed.text.is_empty() and @correcting is none

  // The form's draft only keeps a name that has been ended, and a reload or Back causes no blur.
  task end_on_leaving_the_page {
    loop {
      await Window.wait_for(["beforeunload", "pagehide", "popstate"])
      end()
    }
  }

  pub fn end() { end_with([@name]) }

  // `rest` stays in the field.
  pub fn end_with(names: [Text], rest: Typed = Typed {}) {
    on.end(Ended { names: names.filter(it => not it.is_blank()), corrected: @correcting })
    @correcting = none
    @typed = rest
  }

  pub fn correct(name: Str) {
    @correcting = name
    @typed = idea_entry.reopened(name)
  }

  pub fn stop_correcting() {
    @correcting = none
    @typed = Typed {}
  }

  pub fn before_input(input_type: Str) { @is_undoing = input_type is "historyUndo" | "historyRedo" }

  pub fn take_input(text: Str) {
    // An undo only brings back what the name had.
    is_restored = @is_undoing and @correcting is not none
    now = if is_restored { idea_entry.reopened(text) } else { @typed.changed_to(text) }
    entry = idea_entry.split(now.text, kept: now.kept)
    if entry.ended.is_empty() {
      @typed = now
    } else {
      end_with(entry.ended, rest: now.replaced(0, text.size - entry.rest.size, ""))
    }
  }

  // The names that a paste would make, or none if it ends no name. A pasted list is complete, so
  // its last name is ended too.
  pub fn pasted_list(paste: TextEvent) -> List<Text>? {
    (from, to) = paste.selection else (@typed.text.size, @typed.text.size)
    now = @typed.replaced(from, to, paste.text)
    entry = idea_entry.split(now.text, kept: now.kept)
    if entry.ended.is_empty() { return none }
    entry.ended + [idea_entry.name(entry.rest)]
  }
}
