import ./drawing {
  large_closed_sheet, open_edged_sheet, overstepped, scribbled, small_closed_sheet,
  tiny_sheet_with_known_first_page,
}
import ./editing { carried }
import ./helpers { dimension, padded, rank, sheet_of, total }
import ./model { Fate, Tally, agrees, fates_of, tally, unlimited }
import ./range { Count }
import ./shape { Cell, Shape }
import ./sums { diagonal_sums }

// A slow model. It lists every sequence that has this first page, by trying every rank.
fn every_sequence(shape: Shape, first: Tally) -> List<Tally> {
  var found: List<Tally> = [first]
  for r in shape.first_page..shape.last_page() {
    for edit values in found {
      for c in shape.cells(r) {
        values[dimension(r + 1, c.p, c.q)] = values[dimension(r, c.p, c.q)]
      }
    }

    for c in shape.cells(r) {
      if c.p + r < shape.columns and 0 <= c.q - (r - 1) < shape.rows {
        found = found.flat_map(values => with_each_rank(values, r, c.p, c.q))
      }
    }
  }

  for edit values in found {
    for c in shape.cells(shape.last_page()) {
      left = copy values[:dimension(c)]
      values.get_or_insert(total(c.p + c.q), 0) += left
    }
  }

  found
}

fn with_each_rank(values: Tally, r: Int, p: Int, q: Int) -> List<Tally> {
  (from, to) = (dimension(r + 1, p, q), dimension(r + 1, p + r, q - (r - 1)))
  List.filled_by(min(values[from], values[to]) + 1, taken => {
    var next = copy values
    next[rank(r, p, q)] = taken
    next[from] -= taken
    next[to] -= taken
    next
  })
}

// Draws a sheet whose first page is known, and lists every sequence that agrees with it.
fn sheet_and_sequences(seed: Int) -> (Sheet, List<Tally>) {
  (sheet, first) = tiny_sheet_with_known_first_page(seed)
  (sheet, every_sequence(sheet.shape, first).filter(values => agrees(sheet, values)))
}

fn network_holding(sheet: Sheet) -> Network {
  var network = Network(sheet.shape)
  for quantity, range in sheet.entries { _ = network.hold(quantity, range) }
  network
}

// The network proposes how many classes meet each fate, and the model works out all the rest. So
// this is a spectral sequence, whatever is wrong with the solver.
fn recounted(fates: [Fate], network: Network) -> Tally {
  proposed = network.values()
  tally(fates, fates.map(fate => Int(proposed[fate.counted_by])))
}

// Without any one of the blamed entries, the model accepts a sequence that agrees with the others.
fn expect_no_needless_blame(solution: Solution) {
  (culprits, fates) = (solution.culprits(), fates_of(solution.sheet.shape))
  expect culprits.size >= 2
  for spared in culprits {
    others = solution.sheet.keeping(culprits.filter(it => it != spared))
    expect agrees(others, recounted(fates, network_holding(others)))
  }
}

test "every range is just what trying all the ranks gives" {
  set_time_limit(120s)
  (sheet, allowed) = sheet_and_sequences(each(0..200))
  solution = solve(sheet)
  expect solution.is_contradiction() == allowed.is_empty()
  if allowed.is_empty() {
    expect_no_needless_blame(solution)
    return
  }

  for quantity in sheet.shape.quantities() {
    taken = allowed.map(values => values[quantity]).sorted()
    expect solution.range(quantity) == Range { low: taken[0], high: taken[taken.size - 1] }
  }
}

// Looks for a sequence at each end of each range. Between them, those that the model accepts have
// to span the ranges exactly.
fn expect_narrowest_ranges(sheet: Sheet) {
  (solution, fates, open_above) = (solve(sheet), fates_of(sheet.shape), unlimited(sheet))
  expect not solution.is_contradiction()
  var network = network_holding(sheet), least = Tally(), most = Tally()
  for quantity in sheet.shape.quantities() {
    range = solution.range(quantity)
    for end in [range.low, range.high else range.low] {
      if least.has(quantity) and least[quantity] <= end <= most[quantity] { continue }
      _ = network.hold(quantity, Range.exactly(end))
      values = recounted(fates, network)
      expect agrees(sheet, values)
      for other, value in values {
        least[other] = min(value, least.get(other) else value)
        most[other] = max(value, most.get(other) else value)
      }

      network.release(quantity)
      _ = network.hold(quantity, range_in(sheet.entries, quantity))
    }
  }

  for quantity in sheet.shape.quantities() {
    low = least[quantity]
    high = if open_above.has(quantity) { none } else { Count.of(most[quantity]) }
    expect (quantity, solution.range(quantity)) == (quantity, Range { low, high })
  }
}

test "ranges are as narrow as they can be, however little is known" {
  set_time_limit(120s)
  expect_narrowest_ranges(small_closed_sheet(each(0..1000)))
}

test "ranges are as narrow as they can be on large sheets" {
  set_time_limit(120s)
  expect_narrowest_ranges(large_closed_sheet(each(0..80)))
}

test "a number just outside its range is a contradiction, with no needless blame" {
  set_time_limit(120s)
  seed = each(0..1000)
  solution = solve(overstepped(seed, small_closed_sheet(seed)) else return)
  expect solution.is_contradiction()
  expect_no_needless_blame(solution)
}

test "there's no needless blame on large sheets" {
  set_time_limit(120s)
  seed = each(0..80)
  solution = solve(overstepped(seed, large_closed_sheet(seed)) else return)
  expect solution.is_contradiction()
  expect_no_needless_blame(solution)
}

test "entries at random get the narrowest ranges, or no needless blame" {
  set_time_limit(120s)
  var contradictions = 0
  for seed in 0..1000 {
    sheet = scribbled(seed, small_closed_sheet(seed))
    solution = solve(sheet)
    if solution.is_contradiction() {
      contradictions += 1
      expect_no_needless_blame(solution)
    } else {
      expect_narrowest_ranges(sheet)
    }
  }

  // Make sure that plenty of both kinds were drawn.
  expect 250 <= contradictions <= 750
}

test "a diagonal's sum shows only if it's forced, and on the last page whenever it is" {
  set_time_limit(120s)
  (sheet, allowed) = sheet_and_sequences(each(0..1000))
  if allowed.is_empty() { return }
  (shape, solution) = (sheet.shape, solve(sheet))
  for page in shape.first_page..=shape.last_page() {
    for n, shown in diagonal_sums(solution, page) {
      cells = shape.cells(page).filter(cell => cell.p + cell.q == n)
      sums = allowed.map(values => cells.sum(cell => values[:dimension(cell)]))
      forced = if sums.min() == sums.max() { sums.min() } else { none }
      if shown is not none or page == shape.last_page() { expect shown == forced }
    }
  }
}

test "an unknown first page is bounded below, and left open above" {
  solution = solve(sheet_of(Shape { columns: 3, rows: 2 }, [(rank(2, 0, 1), "2"), (total(1), "1")]))
  expect solution.range(dimension(2, 2, 0)).text() == "≥2"
  expect solution.range(dimension(2, 0, 1)).text() == "2–3"
  expect solution.range(total(2)).text() == "?"
}

test "the largest sheet is solved" {
  set_time_limit(120s)
  var sheet = Sheet { shape: Shape { columns: 12, rows: 12, first_page: 0 } }
  for cell in sheet.shape.cells(0) { sheet.entries[:dimension(cell)] = Range.exactly(9999) }
  for n in 1..23 {
    sheet.entries[total(n)] = Range.exactly(if n == 1 { 7 } else { 0 })
  }

  expect solve(sheet).range(total(0)).text() == "7"
}

test "with an open edge, ranges are as narrow as they can be, and there's no needless blame" {
  set_time_limit(120s)
  seed = each(0..600)
  sheet = open_edged_sheet(seed, if seed < 30 { 12 } else { 5 })
  expect_narrowest_ranges(sheet)
  solution = solve(overstepped(seed, sheet) else return)
  expect solution.is_contradiction()
  expect_no_needless_blame(solution)
}

test "an open edge gives the same answers as blank cells that go on" {
  set_time_limit(120s)
  seed = each(0..200)
  drawn = open_edged_sheet(seed, 4)
  sheet = if seed % 2 == 0 { drawn } else { scribbled(seed, drawn) }
  (shape, larger) = (sheet.shape, padded(sheet, 5))
  (solution, wanted) = (solve(sheet), solve(larger))
  expect solution.is_contradiction() == wanted.is_contradiction()
  for quantity in shape.quantities() {
    place = carried(quantity, shape, larger.shape) else panic("it has no place")
    expect (quantity, solution.range(quantity)) == (quantity, wanted.range(place))
  }
}
