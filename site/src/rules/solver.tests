import random
import ./helpers { dimension, rank, sheet_of, total }
import ./shape { Cell, Shape }
import ./sums { diagonal_sums }

// A slow model. It lists every sequence that has this first page, by trying every rank.
fn every_sequence(shape: Shape, first: Map<Quantity, Int>) -> List<Map<Quantity, Int>> {
  var found: List<Map<Quantity, Int>> = [first]
  for r in shape.first_page..shape.last_page() {
    for edit values in found {
      for c in shape.cells(r) {
        values[dimension(r + 1, c.p, c.q)] = values[dimension(r, c.p, c.q)]
      }
    }

    for c in shape.cells(r) {
      if c.p + r < shape.columns and 0 <= c.q - (r - 1) < shape.rows {
        found = found.flat_map(values => with_each_rank(values, r, c.p, c.q))
      }
    }
  }

  for edit values in found {
    for c in shape.cells(shape.last_page()) {
      left = copy values[:dimension(c)]
      values.get_or_insert(total(c.p + c.q), 0) += left
    }
  }

  found
}

fn with_each_rank(values: Map<Quantity, Int>, r: Int, p: Int, q: Int) -> List<Map<Quantity, Int>> {
  (from, to) = (dimension(r + 1, p, q), dimension(r + 1, p + r, q - (r - 1)))
  List.filled_by(min(values[from], values[to]) + 1, taken => {
    var next = copy values
    next[rank(r, p, q)] = taken
    next[from] -= taken
    next[to] -= taken
    next
  })
}

fn agrees(sheet: Sheet, values: Map<Quantity, Int>) -> Bool {
  sheet.entries.all((it, range) => range.low <= values[it] <= (range.high else max_count))
}

// Draws a sheet whose first page is known, and lists every sequence that agrees with it.
fn sheet_and_sequences(seed: Int) -> (Sheet, List<Map<Quantity, Int>>) {
  var rng = random.new(seed)
  shape = Shape { columns: 2 + rng.below(3), rows: 2 + rng.below(2), first_page: rng.below(3) }
  var sheet = Sheet { shape }, first = Map<Quantity, Int>()
  for cell in shape.cells(shape.first_page) {
    held = rng.below(if shape.first_page == 2 { 4 } else { 2 })
    first[:dimension(cell)] = held
    sheet.entries[:dimension(cell)] = Range.exactly(held)
  }

  others = shape.quantities().filter(it => not first.has(it))
  for _ in 0..3 {
    chosen = if rng.below(2) == 0 {
      total(rng.below(shape.diagonal_count()))
    } else {
      others[rng.below(others.size)]
    }

    low = rng.below(2)
    sheet.entries[chosen] = Range { low, high: low + rng.below(2) }
  }

  (sheet, every_sequence(shape, first).filter(values => agrees(sheet, values)))
}

test "every range is just what trying all the ranks gives" {
  set_time_limit(120s)
  (sheet, allowed) = sheet_and_sequences(each(0..200))
  solution = solve(sheet)
  expect solution.is_contradiction() == allowed.is_empty()
  if allowed.is_empty() {
    culprits = solution.culprits()
    for spared in culprits {
      expect not solve(sheet.keeping(culprits.filter(it => it != spared))).is_contradiction()
    }

    return
  }

  for quantity in sheet.shape.quantities() {
    taken = allowed.map(values => values[quantity]).sorted()
    expect solution.range(quantity) == Range { low: taken[0], high: taken[taken.size - 1] }
  }
}

test "a diagonal's sum shows only if it's forced, and on the last page whenever it is" {
  set_time_limit(120s)
  (sheet, allowed) = sheet_and_sequences(each(0..1000))
  if allowed.is_empty() { return }
  (shape, solution) = (sheet.shape, solve(sheet))
  for page in shape.first_page..=shape.last_page() {
    for n, shown in diagonal_sums(solution, page) {
      cells = shape.cells(page).filter(cell => cell.p + cell.q == n)
      sums = allowed.map(values => cells.sum(cell => values[:dimension(cell)]))
      forced = if sums.min() == sums.max() { sums.min() } else { none }
      if shown is not none or page == shape.last_page() { expect shown == forced }
    }
  }
}

test "an unknown first page is bounded below, and left open above" {
  solution = solve(sheet_of(Shape { columns: 3, rows: 2 }, [(rank(2, 0, 1), "2"), (total(1), "1")]))
  expect solution.range(dimension(2, 2, 0)).text() == "≥2"
  expect solution.range(dimension(2, 0, 1)).text() == "2–3"
  expect solution.range(total(2)).text() == "?"
}

test "the largest sheet is solved" {
  set_time_limit(120s)
  var sheet = Sheet { shape: Shape { columns: 12, rows: 12, first_page: 0 } }
  for cell in sheet.shape.cells(0) { sheet.entries[:dimension(cell)] = Range.exactly(9999) }
  for n in 1..23 {
    sheet.entries[total(n)] = Range.exactly(if n == 1 { 7 } else { 0 })
  }

  expect solve(sheet).range(total(0)).text() == "7"
}
