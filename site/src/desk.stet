// The page's state: the sheet, and which part of it is being looked at.
import json
import storage
import extra/undo
import widgets/toasts
import ./rules/degeneration { conclude }
import ./rules/editing { carried }
import ./rules/examples { Example }
import ./rules/replaced { is_worth_keeping, set_aside }
import ./rules/saving { could_be_typed, read_sheet, read_sheets }
import ./rules/shape { Cell, Quantity, Shape, max_page }
import ./rules/sheet { Sheet }
import ./rules/solver { solve }
import ./rules/typing { max_entry, read_range }
import ./wording

const sheet_key = "sheet"

// Undo would erase another tab's work, so that tab's change clears the history.
live saved = storage.slot(
  sheet_key,
  Example.two_hopfs.sheet(),
  from_text: read_sheet,
  on.outside_change: @history.clear(),
)

live saved_replaced = storage.slot("replaced sheets", List<Sheet>(), from_text: read_sheets)

pub live is_sheet_unreadable = @saved.is_unreadable
pub live are_replaced_unreadable = @saved_replaced.is_unreadable

pub live replaced = @saved_replaced.value
pub live sheet = @saved.value
pub live shape = @sheet.shape
pub live solution = solve(@sheet)
pub live culprits = @solution.culprits()
pub live outcome = conclude(@solution)

pub var history = undo.History<Sheet>.new()

// E∞'s number depends on the grid. So it's chosen as the highest that any grid has, and a quantity
// is kept with the grid on which it was chosen.
var chosen_page = 0
var chosen: (Quantity, Shape)? = none

// Opening the page that's already open counts too, since its tab may have been scrolled away.
pub var times_opened = 0

// The grid can change under what was chosen, so these keep to what it has now.
pub live page = @chosen_page.clamp(@shape.first_page, @shape.last_page())

pub live selected: Quantity? = if @chosen is some((quantity, grid))
    and carried(quantity, grid, @shape) is some(it)
    and @shape.has(it) {
  it
} else {
  none
}

fn choose_page(number: Int) {
  @chosen_page = if number == @shape.last_page() { max_page } else { number }
}

pub fn turn_to(number: Int) {
  choose_page(number)
  @times_opened += 1
}

// Picks a field of the page that's open.
pub fn pick(quantity: Quantity) {
  @chosen = (quantity, @shape)
  if quantity is :dimension(cell) | :rank(cell) { choose_page(cell.page) }
}

// Picks a quantity from elsewhere, and opens its page.
pub fn select(quantity: Quantity) {
  pick(quantity)
  if quantity is :dimension(_) | :rank(_) { @times_opened += 1 }
}

// Every change to the sheet comes through here, so that it can be undone.
pub fn change_to(next: Sheet) {
  // Any other sheet would be refused after a reload, and so be lost.
  require could_be_typed(next)

  if next == @sheet { return }
  @history.record(@sheet)
  @saved.set(next)
}

fn has_room_for(text: Str) -> Bool {
  key = "replaced sheets.trial"
  Storage.set(:local, key, text) and Storage.set(:local, key, none)
}

// Adds the open sheet to the replaced ones. If that can't be stored, and a saved sheet is at stake,
// this leaves them as they were and returns false.
fn list_as_replaced() -> Bool {
  before = copy @sheet
  is_saved = Storage.get(:local, sheet_key) is not none
  is_listed = @replaced.has(before)

  // A slot that fails to save stops hearing other tabs, and full storage can keep it that way.
  if is_saved and not is_listed and not has_room_for(json.encode(before)) { return false }
  @saved_replaced.change(it => set_aside(edit it, before))
  if not (is_saved and @saved_replaced.has_failed) { return true }
  if not is_listed {
    @saved_replaced.change(it => it.retain(other => other != before))
  }

  false
}

// Returns false if the sheet that's open had to stay.
pub fn open(next: Sheet) -> ignorable Bool {
  if next != @sheet {
    if is_worth_keeping(@sheet) and not list_as_replaced() {
      advice = "Forgetting replaced sheets may make some."
      toasts.show(
        "There's no room to keep this sheet, so it wasn't replaced. {advice}",
        kind: :warning,
      )
      return false
    }

    toasts.show("Undo brings back the sheet that you had.")
  }

  change_to(next)
  @chosen = none
  @chosen_page = 0
  @times_opened += 1
  true
}

pub fn forget_replaced() { @saved_replaced.set([]) }

pub type Direction = back | forward

// Does what Undo or Redo does.
pub fn step(direction: Direction) {
  var next = copy @sheet
  has_moved = match direction {
    :back => @history.undo(edit next)
    :forward => @history.redo(edit next)
  }

  if has_moved { @saved.set(next) }
}

pub fn erase(quantity: Quantity) {
  change_to(Sheet { ..@sheet, entries: @sheet.entries.filter((other, _) => other != quantity) })
}

// Takes what was typed into a field. A blank one erases the entry.
pub fn enter(quantity: Quantity, text: Str) {
  if text.is_blank() {
    erase(quantity)
  } else if read_range(text) is some(range) {
    var next = copy @sheet
    next.entries[quantity] = range
    change_to(next)
  } else {
    advice = "Type a whole number up to {max_entry}, or a range such as 1-3 or >=2."
    toasts.show("{wording.name(@shape, quantity)} wasn't changed. {advice}", kind: :warning)
  }
}

// A cell that's typed as 0 stays empty, even while a contradiction holds up all deduction.
pub fn is_empty(cell: Cell) -> Bool {
  for earlier in @shape.first_page..=cell.page {
    if @solution.range(:dimension(cell.on_page(earlier))).is_zero() { return true }
  }

  false
}

// The arrows worth drawing on a page, by the cells that they leave.
pub fn arrows_on(number: Int) -> List<Cell> {
  @shape.sources(number).filter(cell => {
    is_wanted = @sheet.entries.has(:rank(cell)) or @selected == Quantity.rank(cell)
    @shape.has_arrow_from(cell) and (is_wanted or not (is_empty(cell) or is_empty(cell.target())))
  })
}
