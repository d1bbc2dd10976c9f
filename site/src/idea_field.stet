// A field for a list of ideas, which are shown before it as chips. It works as combobox.MultiSelect
// does, but that ends a name at every comma, even the one in "Tor(M, N)".
import editing { Draft }
import messages
import widgets/combobox { Combobox }
import widgets/list_keys
import widgets/toasts
import ../../share/idea_names
import ../../share/outline { IdeaList }
import ./presses
import ./typing

// `options_for` gives what to offer for the name that's being typed, and `row` draws one of those.
pub view IdeaField(
  id: HtmlName,
  edit ideas: Draft<IdeaList>,
  is_busy: Bool,
  options_for: fn(Str) -> List<Text>,
  row: view(Text),
) {
  var news = ""  // for a screen reader
  live names: List<Text> = @ideas.map(idea => idea.text())
  live entry = typing.name_entry(on.end: add(value.names, value.corrected))
  live options = options_for(@entry.name)
  live mouse = presses.mouse_button()

  // What doesn't fit goes in the draft too, where it stops the form and can be corrected.
  fn choose(chosen: [Text]) {
    @ideas.set([])
    for name in idea_names.distinct(chosen) { editing.enter(edit @ideas.add(), name) }
  }

  fn add(take new: List<Text>, corrected: Text?) {
    if not new.is_empty() {
      @news = say(:added(new.join(", ")))
    } else if corrected is some(name) {
      @news = say(:removed(name))
    }

    if @names.find_where(name => name == corrected) is some(at) {
      choose(@names[..at] + new + @names[at + 1..])
    } else if not new.is_empty() {
      choose(@names + new)
    }
  }

  fn correct(name: Str) {
    @entry.correct(name)
    @news = say(:editing(name))
    Window.focus(id)
  }

  fn remove(name: Str) {
    choose(@names.filter(other => other != name))
    @news = say(:removed(name))
    Window.focus(id)
  }

  // A new chip can move the button that's being pressed, and the click would then miss it.
  fn leave() {
    await @mouse.wait_until_up()
    @entry.end()
  }

  // The field would drop a list's line breaks, so it isn't given one.
  fn take_paste(paste: TextEvent) {
    pasted = @entry.pasted_list(paste) else return
    paste.prevent_default()

    // A busy form holds back keys but not a paste, and is about to close.
    if is_busy { toasts.show(say(:busy), kind: :warning) } else { @entry.end_with(pasted) }
  }

  // The field comes after the last chip.
  fn focus_on(place: Int) {
    Window.focus(if place < @names.size { "{id}-{place}" } else { id })
  }

  // This only hears the keys that the list of options doesn't use.
  fn press_in_field(key: KeyEvent) {
    match key.key {
      "Enter" if not @entry.is_idle => @entry.end()
      "Escape" if @entry.correcting is not none => @entry.stop_correcting()
      "Backspace" if @entry.is_idle and not key.repeat => correct(@names.last() else return)
      "ArrowLeft" if @entry.is_idle and not @names.is_empty() => focus_on(@names.size - 1)
      else => return
    }

    key.prevent_default()
  }

  // Without `form-part`, the form would put an error at its end, under the list's name in the code.
  <div
    class="multi-select"
    role="presentation"
    on.click={if event.target_is_self { Window.focus(id) }}
    on.keydown={if event.in_text_field { press_in_field(event) }}
  >
    for place, name in @names key name {
      if name == @entry.correcting { continue }
      <Chip
        id="{id}-{place}"
        name={name}
        place={place}
        count={@names.size}
        on.correct={correct(name)}
        on.remove={remove(name)}
        on.move={focus_on(value)}
      />

      // This name's error goes here. If the chip stood for it, a listed draft would quote the ×.
      <span class="sr-only" tabindex="-1" form-part={edit @ideas[place]}></span>
    }
    <Combobox
      id={id}
      form-part={edit @ideas}
      text={@entry.text}
      options={@options.filter(option => option == @entry.correcting or not @names.has(option))}
      mode={if @entry.name.is_blank() { :suggest } else { :auto_highlight }}
      no_options=""
      row={row}
      on.beforeinput={@entry.before_input(event.input_type)}
      on.input={@entry.take_input(value)}
      on.pick={@entry.end_with([value])}
      on.paste={take_paste(event)}
      on.blur={await leave()}
    />
    <span class="sr-only" role="status">{@news}</span>
  </div>
}

// One of `count` names. `on.move` gives the place that a key moves to. The field's is `count`.
view Chip(id: HtmlName, name: Str, place: Size, count: Size, on.correct, on.remove, on.move: Int) {
  fn press(key: KeyEvent) {
    match key.key {
      "Backspace" => on.correct()
      "Delete" => on.remove()
      else => {
        move = list_keys.move_for(key.key, :row) else return
        on.move(list_keys.item_after(move, place, count + 1, :stop, _ => true) else return)
      }
    }

    key.prevent_default()
  }

  <span class="chip">
    <span role="presentation" on.click={on.correct()}>{name}</span>
    <button
      type="button"
      id={id}
      class="chip-remove"
      tabindex="-1"
      aria-label={say(:remove(name))}
      on.click={on.remove()}
      on.keydown={press(event)}
    >
      "×"
    </button>
  </span>
}

table Say             | text: Literal? {
  remove(name: Text)  | `Remove: {name}`
  added(names: Text)  | `Added: {names}`
  removed(name: Text) | `Removed: {name}`
  editing(name: Text) | `Editing: {name}`
  busy                | `The form was busy, so it didn’t take what you pasted.`
}

Say is translated
