// Which arrows are drawn, on the board and on the miniatures.
import ../desk
import ../rules/shape { Cell, Quantity }
import ../viewing

// A cell that's typed as 0 stays empty, even while a contradiction holds up all deduction.
pub fn is_empty(cell: Cell) -> Bool {
  for earlier in desk.shape.first_page..=cell.page {
    if desk.solution.range(:dimension(cell.on_page(earlier))).is_zero() { return true }
  }

  false
}

// The arrows worth drawing on a page, by the cells that they leave.
pub fn arrows_on(number: Int) -> List<Cell> {
  desk.shape.sources(number).filter(cell => {
    is_wanted = desk.sheet.entries.has(:rank(cell)) or viewing.picked == Quantity.rank(cell)
    desk.shape.has_arrow_from(cell)
      and (is_wanted or not (is_empty(cell) or is_empty(cell.target())))
  })
}
