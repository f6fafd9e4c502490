// Checks a proposed spectral sequence against a sheet, so that the search needn't be trusted.
import ./sequence { Values, is_product, surviving, turns_rightly, value }
import ./shape { Cell, Quantity, Shape }
import ./sheet { Sheet }

pub fn is_witness(sheet: Sheet, values: Values) -> Bool {
  claim if result { sheet.allows(values) }

  every_cell_turns(sheet.shape, values)
    and every_diagonal_adds_up(sheet.shape, values)
    and (not sheet.is_fibration or multiplies_out(sheet.shape, values))
    and sheet.entries.all((quantity, range) => {
      number = read_value(values, quantity)
      range.low <= number and number <= (range.high else number)
    })
}

fn read_value(values: Values, quantity: Quantity) -> Int {
  claim result == value(values, quantity)

  values.get(quantity) else 0
}

fn every_cell_turns(shape: Shape, values: Values) -> Bool {
  claim if result {
    every cell: Cell { turns_rightly(shape, values, cell) }
  }

  for page in shape.first_page..shape.last_page() {
    invariant every cell: Cell {
      if cell.page < page { turns_rightly(shape, values, cell) }
    }

    if not page_turns(shape, values, page) { return false }
  }

  true
}

fn page_turns(shape: Shape, values: Values, page: Int) -> Bool {
  claim if result {
    every cell: Cell {
      if cell.page == page { turns_rightly(shape, values, cell) }
    }
  }

  cells = shape.cells(page)
  prove every cell: Cell {
    if cell.page == page and shape.has_cell(cell) { cells.has(Cell { page, p: cell.p, q: cell.q }) }
  }

  cells.all(cell => turns(shape, values, cell))
}

fn turns(shape: Shape, values: Values, cell: Cell) -> Bool {
  claim if result { turns_rightly(shape, values, cell) }

  var left = read_value(values, :dimension(cell))
  if shape.has_arrow_from(cell) { left -= read_value(values, :rank(cell)) }
  if shape.has_arrow_from(cell.source()) { left -= read_value(values, :rank(cell.source())) }
  left == read_value(values, :dimension(cell.on_page(cell.page + 1)))
}

fn every_diagonal_adds_up(shape: Shape, values: Values) -> Bool {
  claim if result {
    every n in 0..shape.diagonal_count() { value(values, :total(n)) == surviving(shape, values, n) }
  }

  for n in 0..shape.diagonal_count() {
    if read_value(values, :total(n)) != survivors(shape, values, n) { return false }
  }

  true
}

fn survivors(shape: Shape, values: Values, n: Int) -> Int {
  require 0 <= n < shape.diagonal_count()
  claim result == surviving(shape, values, n)

  var sum = 0
  for p in 0..shape.columns {
    cell = Cell { page: shape.last_page(), p, q: n - p }
    if shape.has_cell(cell) { sum += read_value(values, :dimension(cell)) }
  }

  if shape.crosses_edge(n) { sum + read_value(values, :beyond(n)) } else { sum }
}

fn multiplies_out(shape: Shape, values: Values) -> Bool {
  claim if result { is_product(shape, values) }

  read_value(values, :dimension(Cell { page: shape.first_page, p: 0, q: 0 })) == 1
    and shape.first_cells().all(cell => {
      base = read_value(values, :dimension(cell.in_base()))
      read_value(values, :dimension(cell)) == base * read_value(values, :dimension(cell.in_fibre()))
    })
}
