// A click is lost if its control moves between the press and the release, and does something else
// if the control changes. So whatever could move one waits for the press to end:
//
// - What the server sends waits until after the click, so that its handler sees what was shown.
//   That's `Steady`.
// - What a field does as it loses the focus waits only until the button comes up, which is just
//   before the click, so that a click on Save or Cancel finds it done. That's `mouse_button`.
import browser

// Some presses, such as one that opens a menu, are never heard to be released.
const pointer_endings: List<Text> = ["pointerup", "pointercancel", "contextmenu", "blur"]
const key_endings: List<Text> = ["keyup", "blur"]
const mouse_endings: [Str] = ["mouseup", "dragend", "keydown", "blur"]

// A finger's click may come a little after it's lifted.
const tap_delay = 300ms

live is_pressed = wait_for_click.running

// These listen on the way down, since a sortable row stops its presses from bubbling.
task follow_presses {
  window.on_pointerdown(event => {
    wait_for_click(pointer_endings, if event.pointer_type == "mouse" { 0ms } else { tap_delay })
  }, capture: true)

  window.on_keydown(event => {
    is_on_button = event.target?.as<HTMLButtonElement>() is not none
    if event.key == " " and is_on_button { wait_for_click(key_endings, 0ms) }
  }, capture: true)

  await until false
}

// The press lasts through its click, so that the handler sees what was shown. A drag has no click.
action wait_for_click(endings: List<Text>, delay: Duration) {
  restart if running

  await race(
    () => await Window.wait_for(["click"]),
    () => {
      await Window.wait_for(endings)
      await sleep(delay)
    },
  )
}

// Draws a screen's controls from its query's result, which stays as it is during a press.
pub view Steady<T: Owned + Copy>(latest: T, draw: view(T)) {
  live shown = steady(latest)

  draw(@shown.value)
}

// Follows `latest`, except during a press.
pub helper steady<T: Owned + Copy>(latest: T) {
  var held: T? = none
  pub live value = @held else latest

  task hold {
    restart on @is_pressed

    @held = if @is_pressed { some(latest) } else { none }
  }
}

// Holds the value that a control has sent to be saved, or none if the query's is the one to show.
// If the reply comes during a press, `Steady` still has the old value, so this keeps the new one
// until the press ends.
pub helper being_saved<T: Owned + Copy + Key>(pending: T?) {
  var last: T? = none
  pub live value = pending else @last

  task follow {
    restart on pending, @is_pressed

    if pending is not none or not @is_pressed { @last = pending }
  }
}

// This follows the mouse's events and not the pointer's, since it's a mousedown that moves the
// focus. A tap sends one too, but only once its pointerup has come.
pub helper mouse_button() {
  var is_down = false

  task follow {
    loop {
      await Window.wait_for(["mousedown"])
      @is_down = true
      await Window.wait_for(mouse_endings)
      @is_down = false
    }
  }

  pub fn wait_until_up() {
    if @is_down { await Window.wait_for(mouse_endings) }
  }
}
