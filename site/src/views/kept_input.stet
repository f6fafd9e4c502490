// The boxes in which the sheet is typed, and every way that an entry in one of them ends.
// - Enter keeps it, and so does leaving the box or the page.
// - In a field, so does an arrow key that doesn't just move the caret.
// - It's dropped by the key for Undo, or if its field goes.
import browser
import ../desk
import ../rules/shape { Quantity }
import ../rules/sheet { Sheet }
import ./focus
import ./presses

pub type Place = title | field(Quantity)

// The box whose typing isn't kept yet, and its text. The browser's `change` can't stand in for
// these, since it goes by what the box held when it was picked, which may have been replaced since.
var typed_in: Place? = none
var typing = ""

// An entry whose box has been left is as good as kept, even while it waits for a press to end.
pub live is_typing = @typed_in is not none and not leave.running

fn keep() {
  place = copy @typed_in else return
  @typed_in = none
  match place {
    :title => desk.change_to(Sheet { ..desk.sheet, title: @typing })
    :field(quantity) => {
      desk.enter(quantity, @typing)
      focus.select_text()
    }
  }
}

pub fn drop_typing() {
  if @is_typing { @typed_in = none }
}

// Another tab's change can take a field away, and then it's never left.
task drop_typing_with_field {
  run while @typed_in is some(:field(quantity)) and not focus.is_drawn(quantity)

  drop_typing()
}

// Keeping an entry can move a control out from under the pointer, so it waits for a press to end.
// That's still before the click.
action leave() {
  skip if running

  if presses.is_pressing { await until not presses.is_pressing }
  keep()
}

// Closing or hiding the page doesn't take the focus from a box.
task watch_for_exit {
  window.on_pagehide(_ => leave())
  document.on_visibilitychange(_ => if document.hidden { leave() })
}

fn hear_key(place: Place, key: KeyEvent, text: Str) {
  if key.key == "Enter" { keep() }
  :field(quantity) = place else return
  if key.key == "Enter" and key.shift {
    // Tabbing to the findings would pick each field on the way, and so change what's explained.
    Window.focus("findings")
  } else if key.key == "Enter" {
    focus.select_text()
  } else if focus.arrow_step(key, text) is some((right, up)) {
    key.prevent_default()

    // Going to the next field leaves this one, which keeps its entry.
    if focus.neighbour(quantity, right, up) is some(next) {
      Window.focus(focus.field_id(next))
    } else {
      keep()
    }
  }
}

pub view KeptInput(place: Place, kept: Str, ...input) {
  // Only such a box reads the typing, or else each key would draw every box again.
  var may_have_typing = false

  <input
    value={if @may_have_typing and @typed_in == place { @typing } else { kept }}
    on.input={
      @may_have_typing = true
      @typed_in = place
      @typing = value
    }
    // The browser's undo can also come from its menus, or from a field in a dialog.
    on.beforeinput={if event.input_type.starts_with("history") { event.prevent_default() }}
    on.keydown={hear_key(place, event, value)}
    on.blur={
      leave()
      @may_have_typing = @typed_in == place
    }
    // The browser can end an entry with no key and no blur, as when it fills in a suggestion.
    on.change={leave()}
    ...
  />
}
