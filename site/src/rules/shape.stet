// The geometry of a stack of grids: which cells, arrows and diagonals it has.
import json { Json }
import ./sequence {
  Values, diagonal_sum, final_page, goes_beyond, is_arrow, is_cell, is_first_cell, is_quantity,
  top_degree, value,
}

pub const max_side = 12
pub const max_page = max_side + 1

pub type Side = Int where 1 <= it <= max_side
pub type FirstPage = Int where 0 <= it <= 2

// Nothing is known of what's beyond an open edge. Everything else outside the grid is zero.
pub data Shape {
  columns: Side,
  rows: Side,
  first_page: FirstPage = 2,
  is_right_open: Bool = false,
  is_top_open: Bool = false,
}

Shape is Json

// Column p and row q of one page, counted from the bottom left.
pub data Cell { page: Int, p: Int, q: Int }
Cell is Json

// One of the numbers that can be typed or deduced. An arrow is named by the cell that it leaves,
// even if that's above the grid, and a total is what survives on the diagonal p + q = n. `beyond`
// is the part of a total that's past an open edge. It has no field, and is only seen in chains.
pub type Quantity = dimension(Cell) | rank(Cell) | total(n: Int) | beyond(n: Int)
Quantity is Json

// Dimensions sort before ranks, and those before totals.
pub fn Quantity.order(self) -> (Int, Int, Int, Int) {
  match self {
    :dimension(cell) => (0, cell.page, cell.p, cell.q)
    :rank(cell) => (1, cell.page, cell.p, cell.q)
    :total(n) => (2, n, 0, 0)
    :beyond(n) => (3, n, 0, 0)
  }
}

// On page r, an arrow runs r cells right and r - 1 cells down.
pub fn Cell.target(self) -> Cell {
  claim result.page == @page and result.p - @p == @page and @q - result.q == @page - 1

  Cell { page: @page, p: @p + @page, q: @q - @page + 1 }
}

pub fn Cell.source(self) -> Cell {
  claim result.page == @page and @p - result.p == @page and result.q - @q == @page - 1

  Cell { page: @page, p: @p - @page, q: @q + @page - 1 }
}

pub fn Cell.on_page(self, page: Int) -> Cell { Cell { ..self, page } }

// In a fibration, a cell of the first page is the product of these two.
pub fn Cell.in_base(self) -> Cell { Cell { ..self, q: 0 } }

pub fn Cell.in_fibre(self) -> Cell { Cell { ..self, p: 0 } }

pub fn Cell.is_on_axis(self) -> Bool { @p == 0 or @q == 0 }

// The page E∞, by which every arrow is too long to have an end in the grid.
pub fn Shape.last_page(self) -> Int {
  claim result == final_page(self)
  claim @first_page < result <= max_page

  longest_arrow = match (@is_right_open, @is_top_open) {
    (false, false) => min(@columns - 1, @rows)
    (true, false) => @rows
    (false, true) => @columns - 1
    (true, true) => max(@columns - 1, @rows)
  }

  max(@first_page, longest_arrow) + 1
}

pub fn Shape.has_open_edge(self) -> Bool { @is_right_open or @is_top_open }

pub fn Shape.crosses_edge(self, diagonal: Int) -> Bool {
  claim result == goes_beyond(self, diagonal)

  (@is_right_open and diagonal >= @columns) or (@is_top_open and diagonal >= @rows)
}

pub fn Shape.diagonal_count(self) -> Int {
  claim result == top_degree(self) + 1

  @columns + @rows - 1
}

pub fn Shape.has_cell(self, cell: Cell) -> Bool {
  claim result == is_cell(self, cell)

  @first_page <= cell.page <= @last_page() and 0 <= cell.p < @columns and 0 <= cell.q < @rows
}

pub fn Shape.has_arrow_from(self, cell: Cell) -> Bool {
  claim result == is_arrow(self, cell)

  // Stopping at the last page leaves out no arrow.
  claim if result { cell.page < @last_page() }

  if @has_cell(cell) {
    return @has_cell(cell.target()) or @is_beyond_edge(cell.target())
  }

  // A saved entry can name any numbers, and these limits keep its target from overflowing.
  is_near = @first_page <= cell.page < max_page and cell.p < @columns and cell.q < @rows + cell.page
  is_near and @is_beyond_edge(cell) and @has_cell(cell.target())
}

fn Shape.is_beyond_edge(self, cell: Cell) -> Bool {
  (cell.p >= @columns or cell.q >= @rows)
    and (0 <= cell.p and (cell.p < @columns or @is_right_open))
    and (0 <= cell.q and (cell.q < @rows or @is_top_open))
}

pub fn Shape.has(self, quantity: Quantity) -> Bool {
  claim result == is_quantity(self, quantity)

  match quantity {
    :dimension(cell) => @has_cell(cell)
    :rank(cell) => @has_arrow_from(cell)
    :total(n) => 0 <= n < @diagonal_count()
    :beyond(_) => false
  }
}

// A page's cells in reading order, from the top left.
pub fn Shape.cells(self, page: Int) -> List<Cell> {
  claim every q in 0..@rows {
    every p in 0..@columns { result.has(Cell { page, p, q }) }
  }

  claim every cell in result { cell.page == page }

  @cells_below(page, @rows)
}

pub fn Shape.first_cells(self) -> List<Cell> {
  claim every cell: Cell { result.has(cell) == is_first_cell(self, cell) }

  @cells_below(@first_page, @rows)
}

// A page's cells, after those over an open top edge whose arrows may come down into the grid.
pub fn Shape.sources(self, page: Int) -> List<Cell> {
  require 0 <= page <= max_page
  claim every cell: Cell {
    if cell.page == page and is_arrow(self, cell) { result.has(cell) }
  }

  claim every cell in result { cell.page == page }

  @cells_below(page, if @is_top_open { @rows + max(page - 1, 0) } else { @rows })
}

fn Shape.cells_below(self, page: Int, height: Int) -> List<Cell> {
  claim every q in 0..height {
    every p in 0..@columns { result.has(Cell { page, p, q }) }
  }

  claim every cell in result {
    cell.page == page and 0 <= cell.p < @columns and 0 <= cell.q < height
  }

  var cells = List<Cell>()
  for q in reverse 0..height {
    for p in 0..@columns { cells.push(Cell { page, p, q }) }
  }

  cells
}

pub fn Shape.diagonal(self, page: Int, n: Int) -> List<Cell> {
  require 0 <= page <= @last_page() and 0 <= n < @diagonal_count()
  claim every values: Values {
    result.sum(it => value(values, :dimension(it))) == diagonal_sum(self, values, page, n, @columns)
  }

  var cells = List<Cell>()
  for p in 0..@columns {
    invariant every values: Values {
      cells.sum(it => value(values, :dimension(it))) == diagonal_sum(self, values, page, n, p)
    }

    cell = Cell { page, p, q: n - p }
    if @has_cell(cell) { cells.push(cell) }
  }

  cells
}

pub fn Shape.quantities(self) -> List<Quantity> {
  var quantities = List<Quantity>()
  for page in @first_page..=@last_page() {
    for cell in @sources(page) {
      if @has_arrow_from(cell) { quantities.push(:rank(cell)) }
      if @has_cell(cell) { quantities.push(:dimension(cell)) }
    }
  }

  for n in 0..@diagonal_count() { quantities.push(:total(n)) }

  quantities
}

pub fn Shape.ranks(self) -> List<Quantity> {
  claim every quantity: Quantity {
    result.has(quantity) == (quantity is :rank(_) and @has(quantity))
  }

  var ranks = List<Quantity>()
  for page in @first_page..@last_page() {
    invariant every quantity: Quantity {
      ranks.has(quantity) == (quantity is :rank(cell) and cell.page < page and @has(quantity))
    }

    ranks.append(@ranks_on(page))
  }

  ranks.sorted_by(it => it.order())
}

pub fn Shape.ranks_on(self, page: Int) -> List<Quantity> {
  claim every quantity: Quantity {
    result.has(quantity) == (quantity is :rank(cell) and cell.page == page and @has(quantity))
  }

  @sources(page).filter(cell => @has_arrow_from(cell)).map(cell => Quantity.rank(cell))
}
