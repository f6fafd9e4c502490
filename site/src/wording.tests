import ./rules/drawing { large_closed_sheet, open_edged_sheet, overstepped, small_closed_sheet }
import ./rules/equation { Equation }
import ./rules/law { turns }
import ./rules/shape { Cell }
import ./rules/solver { solve }

const largest = Shape { columns: 12, rows: 12 }

fn turn(page: Int, p: Int, q: Int) -> Law { :turn(Cell { page, p, q }) }

fn counting(what: Str) -> Text {
  "Count {what} together, even degrees against odd. Whatever passes between them cancels."
}

test relation {
  Range {}                  => "is unknown"
  Range { low: 2 }          => "≥ 2"
  Range { high: 3 }         => "≤ 3"
  Range { high: 0 }         => "= 0"
  Range { low: 2, high: 2 } => "= 2"
  Range { low: 2, high: 3 } => "is 2 to 3"
}

test "a step that counts several cells names each once" {
  expect reason(largest, [turn(2, 2, 0), turn(2, 0, 1), turn(3, 2, 0)])
    == counting("cells (0,1), (2,0)")
  expect reason(largest, [turn(11, 0, 1), :diagonal(1)]) == counting("cell (0,1) and diagonal 1")
  expect reason(largest, [turn(11, 0, 1), turn(11, 2, 0), :diagonal(1), :diagonal(2)])
    == counting("cells (0,1), (2,0) and diagonals 1, 2")
}

test "cells are listed by number, past column 9 too" {
  expect reason(largest, [turn(2, 10, 0), turn(2, 8, 1), turn(2, 2, 10), turn(2, 2, 9)])
    == counting("cells (2,9), (2,10), (8,1), (10,0)")
}

test "one cell, one diagonal and the whole sheet have sentences of their own" {
  expect reason(largest, turns(Cell { page: 2, p: 3, q: 1 }, 12))
    == "Cell (3,1) keeps whatever its arrows don't take."
  expect reason(largest, [:diagonal(4)]) == "What survives on diagonal 4 adds up to its total."
  expect reason(largest, all_laws(largest)) == "The alternating sum is the same on every page."
}

// Reads back the cells and the diagonals that a sentence names.
fn named_in(sentence: Str) -> (List<Text>, List<Int>) {
  words = sentence.split(' ').list().map(word => Text(word.strip_suffix(",") else word))
  (words.filter(word => word.starts_with("(")), words.filter_map(word => word.to_int()))
}

// Whether each term of an equation belongs to a cell or a diagonal that its sentence names.
fn is_accounted_for(equation: Equation) -> Bool {
  (shape, terms) = (equation.shape, equation.terms())
  sentence = reason(shape, equation.laws)
  if sentence.starts_with("The alternating sum") {
    return Set.of(terms) == Set.of(shape.quantities().filter(it => {
      it is :total(_) or (it is :dimension(cell) and cell.page == shape.first_page)
    }))
  }

  if sentence.starts_with("Count the whole grid") {
    return terms.all(term => match term {
      :dimension(cell) => cell.page == shape.first_page
      :rank(cell) => shape.has_cell(cell) != shape.has_cell(cell.target())
      else => true
    })
  }

  (cells, diagonals) = named_in(sentence)
  terms.all(term => match term {
    :dimension(cell) =>
      cells.has(place(cell)) or (cell.page == shape.last_page() and diagonals.has(cell.p + cell.q))
    :rank(cell) => cells.has(place(cell)) or cells.has(place(cell.target()))
    :total(n) | :beyond(n) => diagonals.has(n)
  })
}

test "each step's sentence accounts for every term of its equation" {
  set_time_limit(120s)
  var counted_together = 0
  for seed in 0..300 {
    sheet = match seed {
      0..=7 => large_closed_sheet(seed)
      8..=199 => small_closed_sheet(seed)
      else => open_edged_sheet(seed, 5)
    }

    for step in solve(sheet).ledger.steps {
      :sum(equation) = step.rule else panic("only a fibration has products")
      expect is_accounted_for(equation)
      if reason(sheet.shape, equation.laws).starts_with("Count") { counted_together += 1 }
    }

    if solve(overstepped(seed, sheet) else continue).ledger.clash is some(:sum(equation)) {
      expect is_accounted_for(equation)
    }
  }

  expect counted_together >= 200
}
