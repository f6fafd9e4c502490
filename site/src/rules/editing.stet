// Changes to a whole sheet.
import ./range { Range }
import ./sequence { Values, final_page, is_cell, is_quantity, value }
import ./shape { Cell, Quantity, Shape }
import ./sheet { Sheet }
import ./solver { Solution }

// What a place on the new grid was called on the old one. E∞ is E∞ on both, whatever its number, so
// a page that has only now come before E∞ is new.
spec fn former_name(place: Quantity, from: Shape, to: Shape) -> Quantity? {
  :dimension(cell) = place else return place
  if cell.page == final_page(to) {
    return Quantity.dimension(Cell { ..cell, page: final_page(from) })
  }

  if cell.page == final_page(from) { none } else { place }
}

// Entries on E∞ stay on E∞, and those that the new grid has no place for are dropped.
pub fn resized(sheet: Sheet, shape: Shape) -> Sheet {
  claim result.shape == shape and result.title == sheet.title
  claim result.is_fibration == sheet.is_fibration
  claim every quantity, _ in result.entries { shape.has(quantity) }

  // Each place on the new grid holds just what it held on the old one.
  claim every place: Quantity {
    if is_quantity(shape, place) {
      if former_name(place, sheet.shape, shape) is some(former) {
        result.entries.get(place) == sheet.entries.get(former)
      } else {
        not result.entries.has(place)
      }
    }
  }

  // Making the grid larger, or opening an edge, loses nothing.
  claim if is_enlarged(sheet, shape) { result.entries.size == sheet.entries.size }

  var moved = Sheet { ..sheet, shape, entries: Map() }
  for quantity, range in sheet.entries {
    invariant every place: Quantity {
      moved.entries.get(place)
        == (if is_quantity(shape, place)
            and former_name(place, sheet.shape, shape) is some(former)
            and not _rest.has(former) {
              sheet.entries.get(former)
            } else {
              none
            })
    }

    invariant if is_enlarged(sheet, shape) {
      moved.entries.size + _rest.size() == sheet.entries.size
    }

    if carried(quantity, sheet.shape, shape) is some(place) and shape.has(place) {
      moved.entries[place] = range
    }
  }

  moved
}

spec fn is_enlarged(sheet: Sheet, shape: Shape) -> Bool {
  shape.columns >= sheet.shape.columns
    and shape.rows >= sheet.shape.rows
    and (shape.is_right_open or not sheet.shape.is_right_open)
    and (shape.is_top_open or not sheet.shape.is_top_open)
    and shape.first_page == sheet.shape.first_page
    and (every quantity, _ in sheet.entries { is_quantity(sheet.shape, quantity) })
}

// What a place on the old grid is called on the new one.
pub fn carried(quantity: Quantity, from: Shape, to: Shape) -> Quantity? {
  match quantity {
    :dimension(cell) if cell.page == from.last_page() =>
      Quantity.dimension(cell.on_page(to.last_page()))
    :dimension(cell) if cell.page == to.last_page() => none
    else => quantity
  }
}

spec fn is_undecided(sheet: Sheet, quantity: Quantity) -> Bool {
  (any values: Values { sheet.allows(values) and value(values, quantity) == 0 })
    and (any values: Values { sheet.allows(values) and value(values, quantity) > 0 })
}

// The cells of the first page that have no entry, and may or may not be zero. In a fibration,
// they're only those of the base and the fibre.
pub fn blanks(solution: Solution) -> List<Quantity> {
  // Filling these in overwrites no entry, and leaves the later pages alone.
  claim every quantity in result {
    not solution.sheet.entries.has(quantity)
      and quantity is :dimension(cell)
      and cell.page == solution.sheet.shape.first_page
      and (if solution.sheet.is_fibration { cell.p == 0 or cell.q == 0 })
  }

  // Each has a range that was really worked out, and that allows 0.
  claim every quantity in result {
    not solution.is_contradiction() and solution.range(quantity).has(0)
  }

  // No untyped cell is missed that's 0 in one sequence and more in another.
  spec sheet = solution.sheet
  claim every cell: Cell {
    if is_cell(sheet.shape, cell)
        and cell.page == sheet.shape.first_page
        and (if sheet.is_fibration { cell.p == 0 or cell.q == 0 })
        and is_undecided(sheet, :dimension(cell)) {
      sheet.entries.has(:dimension(cell)) or result.has(:dimension(cell))
    }
  }

  if solution.is_contradiction() { return [] }
  shape = solution.sheet.shape
  cells = shape.cells(shape.first_page)
  prove every cell: Cell {
    if cell.page == shape.first_page and shape.has_cell(cell) {
      cells.has(Cell { page: shape.first_page, p: cell.p, q: cell.q })
    }
  }

  cells
    .filter(cell => cell.is_on_axis() or not solution.sheet.is_fibration)
    .map(cell => Quantity.dimension(cell))
    .filter(quantity => is_blank(solution, quantity))
}

fn is_blank(solution: Solution, quantity: Quantity) -> Bool {
  claim if result {
    not solution.sheet.entries.has(quantity) and solution.range(quantity).has(0)
  }

  claim if is_undecided(solution.sheet, quantity) { result or solution.sheet.entries.has(quantity) }

  range = solution.range(quantity)
  not solution.sheet.entries.has(quantity) and range.low == 0 and not range.is_zero()
}

pub fn with_zeros(take sheet: Sheet, quantities: [Quantity]) -> Sheet {
  claim result.shape == old sheet.shape and result.title == old sheet.title
  claim result.is_fibration == old sheet.is_fibration
  claim every quantity: Quantity {
    result.entries.get(quantity)
      == (if quantities.has(quantity) {
        some(Range.exactly(0))
      } else {
        old sheet.entries.get(quantity)
      })
  }

  for quantity in quantities { sheet.entries[quantity] = Range.exactly(0) }

  sheet
}
