// The keys for Undo and Redo.
import widgets/shortcuts
import ../desk { Direction }

// Takes such a key from the browser, whose own undo would mix text from different sheets.
pub fn take_undo_key(key: KeyEvent) -> Direction? {
  direction: Direction = match try shortcuts.keys_of(key) {
    "mod+z" => :back
    "mod+y" | "mod+shift+z" => :forward
    else => return none
  }

  key.prevent_default()
  key.stop_propagation()
  direction
}
