// What it means for numbers to be a spectral sequence. Every claim about the solver is stated in
// these terms, and none of this runs.
import ./shape { Cell, Quantity, Shape }

// A whole number for each dimension, rank and total. One that's left out is 0.
pub type Values = Map<Quantity, Size>

pub spec fn value(values: Values, quantity: Quantity) -> Int {
  claim result >= 0

  values.get(quantity) else 0
}

pub spec fn held(shape: Shape, values: Values, cell: Cell) -> Int {
  if shape.has_cell(cell) { value(values, :dimension(cell)) } else { 0 }
}

pub spec fn rank_out(shape: Shape, values: Values, cell: Cell) -> Int {
  if shape.has_arrow_from(cell) { value(values, :rank(cell)) } else { 0 }
}

pub spec fn rank_in(shape: Shape, values: Values, cell: Cell) -> Int {
  if shape.has_cell(cell) { rank_out(shape, values, cell.source()) } else { 0 }
}

// Each arrow's rank is subtracted from both of its ends to give the next page.
pub spec fn turns_rightly(shape: Shape, values: Values, cell: Cell) -> Bool {
  if shape.has_cell(cell) and cell.page < shape.last_page() {
    held(shape, values, cell.on_page(cell.page + 1))
      == held(shape, values, cell) - rank_in(shape, values, cell) - rank_out(shape, values, cell)
  } else {
    true
  }
}

// The sum of the dimensions with p + q = n, in the first `columns` columns of a page.
pub spec fn diagonal_sum(shape: Shape, values: Values, page: Int, n: Int, columns: Int) -> Int {
  require 0 <= page <= shape.last_page() and 0 <= n <= shape.diagonal_count()
  require 0 <= columns <= shape.columns

  if columns == 0 { return 0 }
  p = columns - 1
  diagonal_sum(shape, values, page, n, p) + held(shape, values, Cell { page, p, q: n - p })
}

pub spec fn is_sequence(shape: Shape, values: Values) -> Bool {
  (every cell: Cell { turns_rightly(shape, values, cell) })
    and (every n in 0..shape.diagonal_count() {
      value(values, :total(n)) == diagonal_sum(shape, values, shape.last_page(), n, shape.columns)
    })
}

// No arrow acts, on any page.
pub spec fn degenerates(shape: Shape, values: Values) -> Bool {
  every cell: Cell { rank_out(shape, values, cell) == 0 }
}

pub proof fn no_cell_is_overdrawn(shape: Shape, values: Values, cell: Cell) {
  require is_sequence(shape, values)
  claim rank_in(shape, values, cell) + rank_out(shape, values, cell) <= held(shape, values, cell)

  prove turns_rightly(shape, values, cell)
}
