// What's being looked at: the page that's open, and the quantity that's picked.
import ./desk
import ./rules/editing { carried }
import ./rules/shape { Quantity, Shape, max_page }
import ./views/tab_row { TabRow }

// E∞'s number depends on the grid. So it's chosen as the highest that any grid has, and a quantity
// is kept with the grid on which it was chosen.
var chosen_page = 0
var chosen: (Quantity, Shape)? = none

// The grid can change under what was chosen, so these keep to what it has now.
pub live page = @chosen_page.clamp(desk.shape.first_page, desk.shape.last_page())

pub live picked: Quantity? = if @chosen is some((quantity, grid))
    and carried(quantity, grid, desk.shape) is some(it)
    and desk.shape.has(it) {
  it
} else {
  none
}

task scroll_to_open_tab {
  restart on @page

  await next_draw()
  TabRow.show_open_tab()
}

// The number by which a page is remembered.
fn lasting_number(number: Int) -> Int {
  if number == desk.shape.last_page() { max_page } else { number }
}

// This scrolls even if the page is open already, since its tab may have been scrolled away.
pub fn open_page(number: Int) {
  @chosen_page = lasting_number(number)
  scroll_to_open_tab.restart()
}

// For a field that's showing, so the tabs stay where they are. Its page becomes the chosen one, in
// case it was only standing in for a page that shrinking took away.
pub fn pick(quantity: Quantity) {
  @chosen = (quantity, desk.shape)
  if quantity is :dimension(cell) | :rank(cell) { @chosen_page = lasting_number(cell.page) }
}

pub fn pick_and_open_page(quantity: Quantity) {
  pick(quantity)
  if quantity is :dimension(cell) | :rank(cell) { open_page(cell.page) }
}

// Picks nothing, and opens the first page. No grid begins before page 0.
pub fn start_over() {
  @chosen = none
  open_page(0)
}
