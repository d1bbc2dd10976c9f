// A field for a list of ideas, which are shown before it as chips. It works as combobox.MultiSelect
// does, but that ends a name at every comma, even the one in "Tor(M, N)".
import editing { Draft }
import messages
import widgets/combobox { Combobox }
import widgets/list_keys
import widgets/toasts
import ../../share/idea_entry { Typed }
import ../../share/idea_names
import ../../share/outline { IdeaList }
import ./presses

// `typed` is the name that hasn't been ended yet, and `row` draws one of the `options` for it.
pub view IdeaField(
  id: HtmlName,
  edit ideas: Draft<IdeaList>,
  edit typed: Typed,
  options: List<Text>,
  is_busy: Bool,
  row: view(Text),
) {
  var correcting: Text? = none  // This name is back in the field, and stays listed meanwhile.
  var is_undoing = false
  var news = ""
  live names: List<Text> = @ideas.map(idea => idea.text())
  live mouse = presses.mouse_button()

  // The form's draft only keeps a name that has been ended, and a reload or Back causes no blur.
  task end_name_on_leaving {
    loop {
      await Window.wait_for(["beforeunload", "pagehide", "popstate"])
      end_name()
    }
  }

  // What doesn't fit goes in the draft too, where it stops the form and can be corrected.
  fn choose(chosen: [Text]) {
    @ideas.set([])
    for name in idea_names.distinct(chosen) { editing.enter(edit @ideas.add(), name) }
  }

  // The new names take the place of the one that's being corrected, or else go last.
  fn add(entered: [Text], rest: Typed = Typed {}) {
    new = entered.filter(name => not name.is_blank())
    if not new.is_empty() {
      @news = say(:added(new.join(", ")))
    } else if @correcting is some(name) {
      @news = say(:removed(name))
    }

    if @names.find_where(name => name == @correcting) is some(at) {
      choose(@names[..at] + new + @names[at + 1..])
    } else if not new.is_empty() {
      choose(@names + new)
    }

    @correcting = none
    @typed = rest
  }

  fn end_name() { add([idea_entry.name(@typed.text)]) }

  // A new chip can move the button that's being pressed, and the click would then miss it.
  fn leave() {
    await @mouse.wait_until_up()
    end_name()
  }

  fn take_typing(text: Str) {
    // An undo only brings back what the name had.
    is_restored = @is_undoing and @correcting is not none
    now = if is_restored { idea_entry.reopened(text) } else { @typed.changed_to(text) }
    entry = idea_entry.split(now.text, kept: now.kept)
    if entry.ended.is_empty() {
      @typed = now
    } else {
      add(entry.ended, rest: now.replaced(0, text.size - entry.rest.size, ""))
    }
  }

  // The field would drop the line breaks. A pasted list is complete, so its last name is ended too.
  fn take_paste(paste: TextEvent) {
    (from, to) = paste.selection else (@typed.text.size, @typed.text.size)
    now = @typed.replaced(from, to, paste.text)
    entry = idea_entry.split(now.text, kept: now.kept)
    if entry.ended.is_empty() { return }
    paste.prevent_default()

    // A form that's being saved holds back keys but not a paste, and its reply closes it.
    if is_busy {
      toasts.show(say(:busy), kind: :warning)
    } else {
      add(entry.ended + [idea_entry.name(entry.rest)])
    }
  }

  fn correct(name: Str) {
    @correcting = name
    @news = say(:editing(name))
    @typed = idea_entry.reopened(name)
    Window.focus(id)
  }

  fn remove(name: Str) {
    choose(@names.filter(other => other != name))
    @news = say(:removed(name))
    Window.focus(id)
  }

  // The field comes after the last chip.
  fn focus_on(place: Int) {
    Window.focus(if place < @names.size { "{id}-{place}" } else { id })
  }

  // This only hears the keys that the list of options doesn't use.
  fn press_in_field(key: KeyEvent) {
    is_idle = @typed.text.is_empty() and @correcting is none
    match key.key {
      "Enter" if not is_idle => end_name()
      "Escape" if @correcting is not none => {
        @correcting = none
        @typed = Typed {}
      }
      "Backspace" if is_idle and not key.repeat => correct(@names.last() else return)
      "ArrowLeft" if is_idle and not @names.is_empty() => focus_on(@names.size - 1)
      else => return
    }

    key.prevent_default()
  }

  fn press_on_chip(key: KeyEvent, place: Size, name: Str) {
    match key.key {
      "Backspace" => correct(name)
      "Delete" => remove(name)
      else => {
        move = list_keys.move_for(key.key, :row) else return
        focus_on(list_keys.item_after(move, place, @names.size + 1, :stop, _ => true) else return)
      }
    }

    key.prevent_default()
  }

  // Without `form-part`, the form would put an error at its end, under the list's name in the code.
  <div
    class="multi-select"
    role="presentation"
    on.click={if event.target_is_self { Window.focus(id) }}
    on.keydown={if event.in_text_field { press_in_field(event) }}
  >
    for place, name in @names key name {
      if name == @correcting { continue }
      <span class="chip">
        <span role="presentation" on.click={correct(name)}>{name}</span>
        <button
          type="button"
          id="{id}-{place}"
          class="chip-remove"
          tabindex="-1"
          aria-label={say(:remove(name))}
          on.click={remove(name)}
          on.keydown={press_on_chip(event, place, name)}
        >
          "×"
        </button>
      </span>

      // This name's error goes here. If the chip stood for it, a listed draft would quote the ×.
      <span class="sr-only" tabindex="-1" form-part={edit @ideas[place]}></span>
    }
    <Combobox
      id={id}
      form-part={edit @ideas}
      text={@typed.text}
      options={options.filter(option => option == @correcting or not @names.has(option))}
      mode={if idea_entry.name(@typed.text).is_blank() { :suggest } else { :auto_highlight }}
      no_options=""
      row={row}
      on.beforeinput={@is_undoing = event.input_type is "historyUndo" | "historyRedo"}
      on.input={take_typing(value)}
      on.pick={add([value])}
      on.paste={take_paste(event)}
      on.blur={await leave()}
    />
    <span class="sr-only" role="status">{@news}</span>
  </div>
}

table Say             | text: Literal? {
  remove(name: Text)  | `Remove: {name}`
  added(names: Text)  | `Added: {names}`
  removed(name: Text) | `Removed: {name}`
  editing(name: Text) | `Editing: {name}`
  busy                | `The form was busy, so it didn’t take what you pasted.`
}

Say is translated
