import ./helpers { dimension, rank, sheet_of }
import ./shape { Cell, Shape }

// The middle cell of this grid has an arrow in from (0, 2), and one out to (4, 0).
fn turn_middle_cell(typed: [(Quantity, Str)]) -> Ledger {
  shape = Shape { columns: 5, rows: 3 }
  var ledger = Ledger(sheet_of(shape, typed))
  ledger.apply(Frozen.of(Equation(shape, [:turn(Cell { page: 2, p: 2, q: 1 })])))
  ledger
}

test "a cell's two arrows share what it holds" {
  ledger = turn_middle_cell([(dimension(2, 2, 1), "5"), (rank(2, 0, 2), "2+")])
  expect ledger.range(rank(2, 0, 2)).text() == "2–5"
  expect ledger.range(rank(2, 2, 1)).text() == "0–3"
  expect ledger.range(dimension(3, 2, 1)).text() == "0–3"
  expect ledger.clash is none
}

test "a cell holds at least what its arrows take" {
  ledger = turn_middle_cell([(rank(2, 0, 2), "2"), (rank(2, 2, 1), "1")])
  expect ledger.range(dimension(2, 2, 1)).text() == "≥3"
  expect ledger.steps.size == 1
}

test "two arrows that each fit can still clash together" {
  ledger = turn_middle_cell([(dimension(2, 2, 1), "3"), (rank(2, 0, 2), "2"), (rank(2, 2, 1), "2")])
  expect ledger.clash is not none
}
