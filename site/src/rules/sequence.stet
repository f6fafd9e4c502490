// What it means for numbers to be a spectral sequence. Every claim about the solver is stated in
// these terms, and none of this runs. It calls none of shape.stet's functions, so that a slip there
// can't change what the claims mean.
//
// A sequence that goes on beyond an open edge is seen only through the grid. The arrows that cross
// the edge may have any rank, and any amount may survive out there.
import ./shape { Cell, Quantity, Shape, max_page }

// A whole number for each dimension, rank and total. One that's left out is 0.
pub type Values = Map<Quantity, Size>

pub spec fn value(values: Values, quantity: Quantity) -> Int {
  claim result >= 0

  values.get(quantity) else 0
}

spec fn is_in_grid(shape: Shape, p: Int, q: Int) -> Bool {
  0 <= p < shape.columns and 0 <= q < shape.rows
}

// Whether a place is in the grid, or beyond an open edge.
spec fn can_hold(shape: Shape, p: Int, q: Int) -> Bool {
  0 <= p
    and 0 <= q
    and (p < shape.columns or shape.is_right_open)
    and (q < shape.rows or shape.is_top_open)
}

// On page r, an arrow runs r cells right and r - 1 cells down. One of its ends has to be in the
// grid.
pub spec fn arrow_fits(shape: Shape, r: Int, p: Int, q: Int) -> Bool {
  (is_in_grid(shape, p, q) and can_hold(shape, p + r, q - (r - 1)))
    or (can_hold(shape, p, q) and is_in_grid(shape, p + r, q - (r - 1)))
}

// E∞ is the earliest page after the first on which no arrow fits.
pub spec fn final_page(shape: Shape) -> Int { quiet_page_from(shape, shape.first_page + 1) }

// From page 1 on, no arrow has more room than the one from the left column to the bottom row.
spec fn quiet_page_from(shape: Shape, r: Int) -> Int {
  require 1 <= r <= max_page
  decreases max_page - r
  claim r <= result <= max_page
  claim not arrow_fits(shape, result, 0, result - 1)
  claim result == r or arrow_fits(shape, result - 1, 0, result - 2)

  if arrow_fits(shape, r, 0, r - 1) { quiet_page_from(shape, r + 1) } else { r }
}

pub spec fn is_cell(shape: Shape, cell: Cell) -> Bool {
  shape.first_page <= cell.page <= final_page(shape) and is_in_grid(shape, cell.p, cell.q)
}

pub spec fn is_arrow(shape: Shape, from: Cell) -> Bool {
  shape.first_page <= from.page and arrow_fits(shape, from.page, from.p, from.q)
}

// The diagonals run from 0, through the bottom left corner, to this, through the top right.
pub spec fn top_degree(shape: Shape) -> Int { (shape.columns - 1) + (shape.rows - 1) }

// A diagonal that leaves the grid does so at one of its two ends.
pub spec fn goes_beyond(shape: Shape, n: Int) -> Bool {
  (can_hold(shape, n, 0) and not is_in_grid(shape, n, 0))
    or (can_hold(shape, 0, n) and not is_in_grid(shape, 0, n))
}

// Whether it's one of the numbers that can be typed.
pub spec fn is_quantity(shape: Shape, quantity: Quantity) -> Bool {
  match quantity {
    :dimension(cell) => is_cell(shape, cell)
    :rank(cell) => is_arrow(shape, cell)
    :total(n) => 0 <= n <= top_degree(shape)
    :beyond(_) => false
  }
}

pub spec fn held(shape: Shape, values: Values, cell: Cell) -> Int {
  if is_cell(shape, cell) { value(values, :dimension(cell)) } else { 0 }
}

pub spec fn rank_out(shape: Shape, values: Values, cell: Cell) -> Int {
  if is_arrow(shape, cell) { value(values, :rank(cell)) } else { 0 }
}

pub spec fn rank_in(shape: Shape, values: Values, cell: Cell) -> Int {
  if not is_cell(shape, cell) { return 0 }
  r = cell.page
  rank_out(shape, values, Cell { page: r, p: cell.p - r, q: cell.q + (r - 1) })
}

// Each arrow's rank is subtracted from both of its ends to give the next page.
pub spec fn turns_rightly(shape: Shape, values: Values, cell: Cell) -> Bool {
  if is_cell(shape, cell) and cell.page < final_page(shape) {
    held(shape, values, Cell { ..cell, page: cell.page + 1 })
      == held(shape, values, cell) - rank_in(shape, values, cell) - rank_out(shape, values, cell)
  } else {
    true
  }
}

// The sum of the dimensions with p + q = n, in the first `columns` columns of a page.
pub spec fn diagonal_sum(shape: Shape, values: Values, page: Int, n: Int, columns: Int) -> Int {
  require 0 <= page <= final_page(shape) and 0 <= n <= top_degree(shape) + 1
  require 0 <= columns <= shape.columns

  if columns == 0 { return 0 }
  p = columns - 1
  diagonal_sum(shape, values, page, n, p) + held(shape, values, Cell { page, p, q: n - p })
}

// All that survives on a diagonal, in the grid or beyond it.
pub spec fn surviving(shape: Shape, values: Values, n: Int) -> Int {
  require 0 <= n <= top_degree(shape)

  diagonal_sum(shape, values, final_page(shape), n, shape.columns)
    + (if goes_beyond(shape, n) { value(values, :beyond(n)) } else { 0 })
}

pub spec fn is_sequence(shape: Shape, values: Values) -> Bool {
  (every cell: Cell { turns_rightly(shape, values, cell) })
    and (every n in 0..=top_degree(shape) {
      value(values, :total(n)) == surviving(shape, values, n)
    })
}

pub spec fn is_first_cell(shape: Shape, cell: Cell) -> Bool {
  cell.page == shape.first_page and is_in_grid(shape, cell.p, cell.q)
}

pub spec fn is_base_times_fibre(values: Values, cell: Cell) -> Bool {
  value(values, :dimension(cell))
    == value(values, :dimension(Cell { ..cell, q: 0 }))
      * value(values, :dimension(Cell { ..cell, p: 0 }))
}

// The grid's first page is its bottom row times its left column, and has 1 in the corner.
pub spec fn is_product(shape: Shape, values: Values) -> Bool {
  value(values, :dimension(Cell { page: shape.first_page, p: 0, q: 0 })) == 1
    and (every cell: Cell {
      if is_first_cell(shape, cell) { is_base_times_fibre(values, cell) }
    })
}

// No arrow acts, on any page.
pub spec fn degenerates(shape: Shape, values: Values) -> Bool {
  every cell: Cell { rank_out(shape, values, cell) == 0 }
}

// No arrow with an end in the grid acts on this page, or on a later one.
pub spec fn is_quiet_from(shape: Shape, values: Values, page: Int) -> Bool {
  every cell: Cell {
    if cell.page >= page { rank_out(shape, values, cell) == 0 }
  }
}

// Whether an arrow leaves here that has both its ends beyond an open edge. It may have any rank.
pub spec fn is_out_of_sight(shape: Shape, from: Cell) -> Bool {
  r = from.page
  can_hold(shape, from.p, from.q)
    and can_hold(shape, from.p + r, from.q - (r - 1))
    and not arrow_fits(shape, r, from.p, from.q)
}

// A page from which no arrow acts is the same as E∞.
pub proof fn quiet_page_is_final(shape: Shape, values: Values, cell: Cell) {
  require is_sequence(shape, values) and is_cell(shape, cell)
  require is_quiet_from(shape, values, cell.page)
  decreases final_page(shape) - cell.page
  claim held(shape, values, cell) == held(shape, values, Cell { ..cell, page: final_page(shape) })

  if cell.page < final_page(shape) {
    quiet_page_is_final(shape, values, Cell { ..cell, page: cell.page + 1 })
  }
}

pub proof fn no_cell_is_overdrawn(shape: Shape, values: Values, cell: Cell) {
  require is_sequence(shape, values)

  // An arrow can come from beyond the top edge, and what's held there isn't known.
  require is_cell(shape, cell) or not shape.is_top_open
  claim rank_in(shape, values, cell) + rank_out(shape, values, cell) <= held(shape, values, cell)
}
