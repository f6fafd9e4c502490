// The box in which one number is typed, and in which what's deduced about it shows.
import browser
import ../desk
import ../rules/range { Range }
import ../rules/shape { Cell, Quantity }
import ../wording
import ./kept_input { KeptInput }

// Whether a number is known to be 0, known not to be, or could go either way.
pub type Standing = zero | positive | undecided

pub fn standing(range: Range) -> Standing {
  if range.is_zero() { :zero } else if range.low > 0 { :positive } else { :undecided }
}

fn id_of(quantity: Quantity) -> HtmlName {
  (kind, page, p, q) = quantity.order()
  "field-{kind}-{page}-{p}-{q}"
}

fn shifted(quantity: Quantity, right: Int, up: Int) -> Quantity {
  match quantity {
    :dimension(cell) => :dimension(Cell { ..cell, p: cell.p + right, q: cell.q + up })
    :rank(cell) => :rank(Cell { ..cell, p: cell.p + right, q: cell.q + up })
    :total(n) => :total(n + right)
    :beyond(n) => :beyond(n + right)
  }
}

// The arrow keys go to the next field, unless the caret is in the middle of what's being typed.
fn move_focus(quantity: Quantity, key: KeyEvent, text: Str) {
  if key.shift or key.ctrl or key.alt or key.meta { return }
  (start, end) = key.selection else (0, text.size)
  (right, up) = match key.key {
    "ArrowUp" => (0, 1)
    "ArrowDown" => (0, -1)
    "ArrowLeft" if start == 0 => (-1, 0)
    "ArrowRight" if end == text.size => (1, 0)
    else => return
  }

  key.prevent_default()
  next = shifted(quantity, right, up)
  is_drawn = if next is :rank(cell) {
    desk.arrows_on(cell.page).has(cell)
  } else {
    desk.shape.has(next)
  }

  // Leaving a field keeps what's typed in it. With nowhere to go, that has to be asked for.
  if is_drawn and next != quantity {
    Window.focus(id_of(next))
  } else {
    Window.report_change(id_of(quantity))
  }
}

pub fn focus_selected() {
  quantity = desk.selected else return

  // This turns back to its page, if another has been opened since.
  desk.select(quantity)
  Window.focus(id_of(quantity))
}

// As in a spreadsheet, typing replaces what a field held.
fn select_text(handle: EventHandle) {
  if browser.event_of(handle)?.target?.as<HTMLInputElement>() is some(input) { input.select() }
}

// A change can respell a field's text or put the old text back, and that drops its selection.
action select_again(quantity: Quantity) {
  restart if running

  await next_draw()
  still_picked = document.query_selector("#{id_of(quantity)}:focus")
  if still_picked?.as<HTMLInputElement>() is some(input) { input.select() }
}

fn typed_text(quantity: Quantity) -> Text { desk.sheet.entries.get(quantity)?.text() else "" }

fn longest_text(quantity: Quantity) -> Int {
  max(typed_text(quantity).char_count(), desk.solution.range(quantity).text().char_count())
}

// The width in rem that a field's text needs. Short text is set larger, so it needs a minimum.
pub fn room_for(quantity: Quantity) -> F64 { max(2.1, 0.125 + 0.5 * F64(longest_text(quantity))) }

pub view Field(quantity: Quantity) {
  live typed = typed_text(quantity)
  live range = desk.solution.range(quantity)
  live is_narrowed = desk.sheet.entries.get(quantity) is some(entry) and entry != @range

  <div class="slot">
    <KeptInput
      id={id_of(quantity)}
      class="field {standing(@range).name}"
      class.typed={not @typed.is_empty()}
      class.forced={@range.only() is not none}
      class.long={longest_text(quantity) > 3}
      class.selected={desk.selected == quantity}
      class.culprit={desk.culprits.has(quantity)}
      style.min-width="{room_for(quantity)}rem"
      aria-label={wording.name(desk.shape, quantity)}
      autocomplete="off"
      placeholder={@range.text()}
      kept={@typed}
      on.focus={
        desk.pick(quantity)
        select_text(event.handle)
      }
      on.keep={
        desk.enter(quantity, value)
        select_again(quantity)
      }
      on.restore={select_again(quantity)}
      on.keydown={
        // Tabbing to the findings would pick each field on the way, and so change what's explained.
        if event.key == "Enter" and event.shift {
          Window.focus("findings")
        } else if event.key == "Enter" {
          select_text(event.handle)
        } else {
          move_focus(quantity, event, value)
        }
      }
    />
    // The answer lies over the entry until the field is picked, so it can never be taken for one.
    if @is_narrowed {
      <span
        class="field narrowed"
        class.forced={@range.only() is not none}
        class.long={@range.text().char_count() > 3}
      >
        {@range.text()}
      </span>
    }
  </div>
}
