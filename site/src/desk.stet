// The open sheet: how it's saved, what follows from it, and the changes that can be undone.
import storage
import extra/undo
import widgets/toasts
import ./rules/degeneration { conclude }
import ./rules/examples { Example }
import ./rules/saving { could_be_typed, read_sheet }
import ./rules/shape { Quantity }
import ./rules/sheet { Sheet }
import ./rules/solver { solve }
import ./rules/typing { max_entry, read_range }
import ./wording

const sheet_key = "sheet"

// Undo would erase another tab's work, so that tab's change clears the history.
live saved = storage.slot(
  sheet_key,
  Example.two_hopfs.sheet(),
  from_text: read_sheet,
  on.outside_change: @history.clear(),
)

pub live is_sheet_unreadable = @saved.is_unreadable
pub live sheet = @saved.value
pub live shape = @sheet.shape
pub live solution = solve(@sheet)
pub live culprits = @solution.culprits()
pub live outcome = conclude(@solution)

pub var history = undo.History<Sheet>.new()

// It may be an older version, if the last save failed.
pub fn is_sheet_stored() -> Bool { Storage.get(:local, sheet_key) is not none }

// Every change to the sheet comes through here, so that it can be undone.
pub fn change_to(next: Sheet) {
  // Any other sheet would be refused after a reload, and so be lost.
  require could_be_typed(next)

  if next == @sheet { return }
  @history.record(@sheet)
  @saved.set(next)
}

pub type Direction = back | forward

// Does what Undo or Redo does.
pub fn step(direction: Direction) {
  var next = copy @sheet
  has_moved = match direction {
    :back => @history.undo(edit next)
    :forward => @history.redo(edit next)
  }

  if has_moved { @saved.set(next) }
}

pub fn erase(quantity: Quantity) {
  change_to(Sheet { ..@sheet, entries: @sheet.entries.filter((other, _) => other != quantity) })
}

// Takes what was typed into a field. A blank one erases the entry.
pub fn enter(quantity: Quantity, text: Str) {
  if text.is_blank() {
    erase(quantity)
  } else if read_range(text) is some(range) {
    var next = copy @sheet
    next.entries[quantity] = range
    change_to(next)
  } else {
    advice = "Type a whole number up to {max_entry}, or a range such as 1-3 or >=2."
    toasts.show("{wording.name(@shape, quantity)} wasn't changed. {advice}", kind: :warning)
  }
}
