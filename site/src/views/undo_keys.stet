// The keys for Undo and Redo. The page hears them wherever the focus is, unless it's in a dialog.
import widgets/shortcuts
import ../desk { Direction }
import ./focus
import ./kept_input

pub fn hear_undo_key(key: KeyEvent) {
  keys = shortcuts.keys_of(key) else return
  direction: Direction = match keys {
    "mod+z" => :back
    "mod+y" | "mod+shift+z" => :forward
    else => return
  }

  // The browser's own undo would mix text from different sheets.
  key.prevent_default()
  match (kept_input.is_typing, direction) {
    (false, _) => desk.step(direction)
    (true, :back) => kept_input.drop_typing()
    (true, :forward) => return
  }

  focus.select_text()
}
