import ./chain { explain, explain_clash }
import ./helpers { dimension, rank, sheet_of }
import ./shape { Shape }

// The middle cell of this grid has an arrow in from (0, 2), and one out to (4, 0).
fn turn_middle_cell(typed: [(Quantity, Str)]) -> Ledger {
  shape = Shape { columns: 5, rows: 3 }
  var ledger = Ledger(sheet_of(shape, typed))
  ledger.apply(Rule.adding(shape, [:turn(Cell { page: 2, p: 2, q: 1 })]))
  ledger
}

test "a cell's two arrows share what it holds" {
  ledger = turn_middle_cell([(dimension(2, 2, 1), "5"), (rank(2, 0, 2), "2+")])
  expect ledger.range(rank(2, 0, 2)).text() == "2–5"
  expect ledger.range(rank(2, 2, 1)).text() == "0–3"
  expect ledger.range(dimension(3, 2, 1)).text() == "0–3"
  expect ledger.clash is none
}

test "a cell holds at least what its arrows take" {
  ledger = turn_middle_cell([(rank(2, 0, 2), "2"), (rank(2, 2, 1), "1")])
  expect ledger.range(dimension(2, 2, 1)).text() == "≥3"
  expect ledger.steps.size == 1
}

test "two arrows that each fit can still clash together" {
  ledger = turn_middle_cell([(dimension(2, 2, 1), "3"), (rank(2, 0, 2), "2"), (rank(2, 2, 1), "2")])
  expect ledger.clash is not none
}

const base = dimension(2, 2, 0)
const fibre = dimension(2, 0, 1)
const product = dimension(2, 2, 1)

fn multiplied(typed: [(Quantity, Str)]) -> Ledger {
  var ledger =
    Ledger(Sheet { ..sheet_of(Shape { columns: 3, rows: 2 }, typed), is_fibration: true })
  ledger.apply(:product(Cell { page: 2, p: 2, q: 1 }))
  ledger
}

test "a product narrows each of its three numbers from the other two" {
  expect multiplied([(base, "2-3"), (fibre, "4-5")]).range(product).text() == "8–15"
  expect multiplied([(base, "2"), (product, "3-7")]).range(fibre).text() == "2–3"
  expect multiplied([(fibre, "2+"), (product, "6")]).range(base).text() == "1–3"
}

test "a cell that its base doesn't divide is a clash, which rests on just those two" {
  chain = explain_clash(multiplied([(base, "2"), (fibre, "<=9"), (product, "3")]))
  expect chain.links.map(link => link.conclusion) == [some((fibre, Range { low: 2 })), none]
  expect chain.entries == [base, product]
}

test "a product is 0 for the one reason that a factor is" {
  ledger = multiplied([(base, "0"), (fibre, "4-5")])
  expect ledger.range(product).text() == "0" and explain(ledger, product).entries == [base]
}
