// Which field the keyboard goes to, and what's selected there.
import browser
import ../desk
import ../rules/shape { Cell, Quantity }
import ../viewing
import ./arrows { arrows_on }

pub fn field_id(quantity: Quantity) -> HtmlName {
  (kind, page, p, q) = quantity.order()
  "field-{kind}-{page}-{p}-{q}"
}

// How far right and up a key goes. It's none unless it's an arrow key that doesn't move the caret.
pub fn arrow_step(key: KeyEvent, text: Str) -> (Int, Int)? {
  if key.shift or key.ctrl or key.alt or key.meta { return none }
  (start, end) = key.selection else (0, text.size)
  match key.key {
    "ArrowUp" => (0, 1)
    "ArrowDown" => (0, -1)
    "ArrowLeft" if start == 0 => (-1, 0)
    "ArrowRight" if end == text.size => (1, 0)
    else => none
  }
}

fn shifted(quantity: Quantity, right: Int, up: Int) -> Quantity {
  match quantity {
    :dimension(cell) => :dimension(Cell { ..cell, p: cell.p + right, q: cell.q + up })
    :rank(cell) => :rank(Cell { ..cell, p: cell.p + right, q: cell.q + up })
    :total(n) => :total(n + right)
    :beyond(n) => :beyond(n + right)
  }
}

pub fn is_drawn(quantity: Quantity) -> Bool {
  match quantity {
    :dimension(cell) => cell.page == viewing.page and desk.shape.has_cell(cell)
    :rank(cell) => arrows_on(viewing.page).has(cell)
    else => desk.shape.has(quantity)
  }
}

// The field of the same kind that's one step away, if one is drawn there.
pub fn neighbour(quantity: Quantity, right: Int, up: Int) -> Quantity? {
  next = shifted(quantity, right, up)
  if is_drawn(next) and next != quantity { next } else { none }
}

pub fn focus_picked() {
  quantity = viewing.picked else return

  // Another page may have been opened since it was picked.
  viewing.pick_and_open_page(quantity)
  Window.focus(field_id(quantity))
}

// Selects the text of the field that has the focus, so that typing replaces it. It waits for the
// page to be drawn, since new text in a field would drop the selection.
pub action select_text() {
  restart if running

  await next_draw()
  focused = document.active_element?.closest(".field:focus")
  if focused?.as<HTMLInputElement>() is some(input) { input.select() }
}
