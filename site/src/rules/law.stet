// The rules of a spectral sequence, each written as two sums that have to be equal.
import ./sequence { Values, is_sequence, turns_rightly, value }
import ./shape { Cell, Quantity, Shape }

// `turn` takes one cell to the next page, and `diagonal` adds up a diagonal of the last page.
pub type Law = turn(Cell) | diagonal(n: Int)

pub data Sides { left: List<Quantity> = [], right: List<Quantity> = [] }

pub spec fn sum_of(values: Values, terms: [Quantity]) -> Int {
  terms.sum(term => value(values, term))
}

pub spec fn Sides.always_balance(self, shape: Shape) -> Bool {
  every values: Values {
    if is_sequence(shape, values) { sum_of(values, @left) == sum_of(values, @right) }
  }
}

pub fn Sides.flipped(take self) -> Sides { Sides { left: @right, right: @left } }

// The laws that take a cell from its page to a later one.
pub fn turns(cell: Cell, to_page: Int) -> List<Law> {
  List.filled_by(to_page - cell.page, turned => :turn(cell.on_page(cell.page + turned)))
}

pub fn all_laws(shape: Shape) -> List<Law> {
  shape.cells(shape.first_page).flat_map(cell => turns(cell, shape.last_page()))
    + List.filled_by(shape.diagonal_count(), n => Law.diagonal(n))
}

// The laws of odd diagonals are written back to front. Then a quantity that's in two laws is on the
// left of one and the right of the other, and cancels when they're added.
pub fn Law.sides(self, shape: Shape) -> Sides {
  claim result.always_balance(shape)

  (sides, n) = match self {
    :turn(cell) => (turn_sides(shape, cell), cell.p + cell.q)
    :diagonal(degree) => (diagonal_sides(shape, degree), degree)
  }

  if n % 2 == 0 { sides } else { sides.flipped() }
}

fn turn_sides(shape: Shape, cell: Cell) -> Sides {
  require shape.has_cell(cell) and cell.page < shape.last_page()
  claim result.always_balance(shape)

  var right: List<Quantity> = [:dimension(cell.on_page(cell.page + 1))]
  if shape.has_arrow_from(cell.source()) { right.push(:rank(cell.source())) }
  if shape.has_arrow_from(cell) { right.push(:rank(cell)) }
  Sides { left: [:dimension(cell)], right }
}

fn diagonal_sides(shape: Shape, n: Int) -> Sides {
  require 0 <= n < shape.diagonal_count()
  claim result.always_balance(shape)

  var left = shape.diagonal(shape.last_page(), n).map(cell => Quantity.dimension(cell))
  if shape.crosses_edge(n) { left.push(:beyond(n)) }
  Sides { left, right: [:total(n)] }
}
