// Short ways to write quantities and sheets in tests.
import random
import ./range { Range }
import ./shape { Cell, Quantity, Shape }
import ./sheet { Sheet }
import ./typing { read_range }

pub fn dimension(page: Int, p: Int, q: Int) -> Quantity { :dimension(Cell { page, p, q }) }

pub fn rank(page: Int, p: Int, q: Int) -> Quantity { :rank(Cell { page, p, q }) }

pub fn total(n: Int) -> Quantity { :total(n) }

pub fn sheet_of(shape: Shape, typed: [(Quantity, Str)]) -> Sheet {
  Sheet {
    shape,
    entries: Map.of(
      typed,
      ((quantity, text)) => (quantity, read_range(text) else panic("a bad entry")),
    ),
  }
}

// A sheet whose entries agree, since each is a range round its value in one drawn sequence. No cell
// of that sequence holds more than `most`.
pub fn drawn_sheet(seed: Int, most: Int) -> Sheet {
  var rng = random.new(seed), values = Map<Quantity, Int>()
  shape = Shape { columns: 2 + rng.below(3), rows: 2 + rng.below(2), first_page: rng.below(3) }
  for cell in shape.cells(shape.first_page) { values[:dimension(cell)] = rng.below(most + 1) }
  for page in shape.first_page..shape.last_page() {
    for cell in shape.cells(page) {
      values[:dimension(cell.on_page(page + 1))] = values[:dimension(cell)]
    }

    for cell in shape.cells(page).filter(it => shape.has_arrow_from(it)) {
      ends = [cell, cell.target()].map(end => Quantity.dimension(end.on_page(page + 1)))
      taken = rng.below(min(values[ends[0]], values[ends[1]]) + 1)
      values[:rank(cell)] = taken
      for end in ends { values[end] -= taken }
    }
  }

  for n in 0..shape.diagonal_count() {
    values[total(n)] = shape.diagonal(shape.last_page(), n).sum(cell => values[:dimension(cell)])
  }

  var sheet = Sheet { shape }, quantities = shape.quantities()
  rng.shuffle(edit quantities)
  for quantity in quantities[..rng.below(quantities.size)] {
    (value, slack) = (values[quantity], most / 2 + 1)
    (low, high) = (max(value - rng.below(slack), 0), value + rng.below(slack))
    kinds = [Range.exactly(value), Range { low, high }, Range { low }, Range { high }, Range {}]
    sheet.entries[quantity] = kinds[rng.below(kinds.size)]
  }

  sheet
}
