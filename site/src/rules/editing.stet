// Changes to a whole sheet.
import ./range { Range }
import ./shape { Quantity, Shape }
import ./sheet { Sheet }
import ./solver { Solution }

// Entries on E∞ stay on E∞, and those that the new grid has no place for are dropped.
pub fn resized(sheet: Sheet, shape: Shape) -> Sheet {
  claim every quantity, _ in result.entries { shape.has(quantity) }

  var moved = Sheet { title: sheet.title, shape }
  for quantity, range in sheet.entries {
    if carried(quantity, sheet.shape, shape) is some(place) and shape.has(place) {
      moved.entries[place] = range
    }
  }

  moved
}

fn carried(quantity: Quantity, from: Shape, to: Shape) -> Quantity? {
  match quantity {
    :dimension(cell) if cell.page == from.last_page() =>
      Quantity.dimension(cell.on_page(to.last_page()))
    :dimension(cell) if cell.page == to.last_page() => none
    else => quantity
  }
}

// The cells of the first page that have no entry, and may or may not be zero.
pub fn blanks(solution: Solution) -> List<Quantity> {
  shape = solution.sheet.shape
  shape.cells(shape.first_page).map(cell => Quantity.dimension(cell)).filter(quantity => {
    range = solution.range(quantity)
    not solution.sheet.entries.has(quantity) and range.low == 0 and not range.is_zero()
  })
}

pub fn with_zeros(take sheet: Sheet, quantities: [Quantity]) -> Sheet {
  claim result.shape == old sheet.shape
  claim every quantity: Quantity {
    result.entries.get(quantity)
      == (if quantities.has(quantity) {
        some(Range.exactly(0))
      } else {
        old sheet.entries.get(quantity)
      })
  }

  for quantity in quantities { sheet.entries[quantity] = Range.exactly(0) }

  sheet
}
