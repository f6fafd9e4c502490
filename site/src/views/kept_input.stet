// A box for text that belongs to the sheet. What's typed is kept at Enter, or when the box is left.
import ../desk
import ./presses
import ./undo_keys { take_undo_key }

// `on.restore` is sent when an undo key may have put other text in the box.
pub view KeptInput(kept: Str, on.keep: Text, on.restore, ...input) {
  // The typing that isn't kept yet. The browser's `change` can't stand in for this, since it goes
  // by what the box held when it was picked, which may have been replaced since.
  var typing: Text? = none

  fn keep() {
    if @typing.take() is some(text) { on.keep(text) }
  }

  // Keeping an entry can move a control out from under the pointer, so it waits for a press to end.
  // That's still before the click.
  action leave() {
    skip if running

    if presses.is_pressing { await until not presses.is_pressing }
    keep()
  }

  fn hear_undo_key(key: KeyEvent) {
    direction = take_undo_key(key) else return
    if @typing is none {
      desk.step(direction)
    } else if direction == :back {
      @typing = none
    } else {
      return
    }

    on.restore()
  }

  <input
    value={@typing else kept}
    on.input={@typing = value}
    // The browser's undo can also come from its menus, or from a field in a dialog.
    on.beforeinput={if event.input_type.starts_with("history") { event.prevent_default() }}
    on.keydown={if event.key == "Enter" { keep() } else { hear_undo_key(event) }}
    on.blur={leave()}
    // `Window.report_change` sends this, to end an entry while the box keeps the focus.
    on.change={leave()}
    ...
  />
}
