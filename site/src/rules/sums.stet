// The sums that are shown under a page. One that isn't known is none.
import ./euler
import ./sequence { Values, diagonal_sum, final_page, goes_beyond, surviving, top_degree, value }
import ./shape { Cell, Shape }
import ./sheet { Sheet }
import ./solver { Solution }

// Before E∞, a diagonal that crosses an open edge has no sum.
spec fn is_sum(shape: Shape, values: Values, page: Int, n: Int, sum: Int) -> Bool {
  require 0 <= page <= final_page(shape) and 0 <= n <= top_degree(shape)

  if goes_beyond(shape, n) {
    page == final_page(shape) and sum == surviving(shape, values, n)
  } else {
    sum == diagonal_sum(shape, values, page, n, shape.columns)
  }
}

// Each diagonal of the page has a place in `sums`, and a number there is true of every sequence
// that agrees with the entries.
spec fn are_forced(sheet: Sheet, page: Int, sums: [Int?]) -> Bool {
  shape = sheet.shape
  shape.first_page <= page <= final_page(shape)
    and sums.size == top_degree(shape) + 1
    and (every values: Values {
      if sheet.allows(values) {
        every n in 0..sums.size {
          if sums[n] is some(sum) { is_sum(shape, values, page, n, sum) }
        }
      }
    })
}

// The first `count` sums, with the odd ones taken away.
spec fn signed_sum(sums: [Int?], count: Int) -> Int {
  require 0 <= count <= sums.size

  if count == 0 { return 0 }
  n = count - 1
  signed_sum(sums, n) + (if n % 2 == 0 { sums[n] else 0 } else { -(sums[n] else 0) })
}

pub fn diagonal_sums(solution: Solution, page: Int) -> List<Int?> {
  require solution.sheet.shape.first_page <= page <= solution.sheet.shape.last_page()
  claim are_forced(solution.sheet, page, result)

  shape = solution.sheet.shape

  // The last page's diagonals are the totals, which can be settled while their cells are open.
  if page == shape.last_page() and not solution.is_contradiction() { return final_totals(solution) }

  List.filled_by(shape.diagonal_count(), n => {
    if shape.crosses_edge(n) { none } else { settled_sum(solution, shape.diagonal(page, n)) }
  })
}

fn settled_sum(solution: Solution, cells: [Cell]) -> Int? {
  claim if result is some(sum) {
    every values: Values {
      if solution.sheet.allows(values) { sum == cells.sum(it => value(values, :dimension(it))) }
    }
  }

  var sum = 0
  for cell in cells { sum += try solution.range(:dimension(cell)).only() }

  sum
}

pub fn final_totals(solution: Solution) -> List<Int?> {
  claim are_forced(solution.sheet, final_page(solution.sheet.shape), result)

  List.filled_by(
    solution.sheet.shape.diagonal_count(),
    n => solution.range(:total(n)).only().map(it => Int(it)),
  )
}

pub fn alternating_sum(diagonals: [Int?]) -> Int? {
  claim (result is none) == diagonals.has(none)
  claim if result is some(sum) { sum == signed_sum(diagonals, diagonals.size) }

  var sum = 0
  for n, diagonal in diagonals {
    sum += (try diagonal) * (if n % 2 == 0 { 1 } else { -1 })
  }

  sum
}

// Unless there's a contradiction, or one may be missed, every completed page of a closed grid shows
// the same alternating sum.
pub proof fn completed_pages_agree(
  solution: Solution,
  page: Int,
  sums: [Int?],
  other_page: Int,
  others: [Int?],
) {
  require solution.ledger.clash is none and solution.ledger.is_exact()
  require not solution.sheet.shape.has_open_edge()
  require are_forced(solution.sheet, page, sums) and not sums.has(none)
  require are_forced(solution.sheet, other_page, others) and not others.has(none)
  claim signed_sum(sums, sums.size) == signed_sum(others, others.size)

  prove every values: Values {
    if solution.sheet.allows(values) {
      signed_sum(sums, sums.size) == signed_sum(others, others.size)
    }
  } by {
    if solution.sheet.allows(values) {
      // This page shows the sequence's alternating sum, which is that of its first page.
      sums_are_the_sequence(solution.sheet, values, page, sums, sums.size)
      euler.alternating_sum_is_kept(solution.sheet.shape, values, page)

      // So does the other.
      sums_are_the_sequence(solution.sheet, values, other_page, others, others.size)
      euler.alternating_sum_is_kept(solution.sheet.shape, values, other_page)
    }
  }
}

proof fn sums_are_the_sequence(sheet: Sheet, values: Values, page: Int, sums: [Int?], count: Int) {
  require sheet.allows(values) and are_forced(sheet, page, sums) and not sums.has(none)
  require 0 <= count <= sums.size and not sheet.shape.has_open_edge()
  claim signed_sum(sums, count) == euler.alternating_sum(sheet.shape, values, page, count)

  if count > 0 { sums_are_the_sequence(sheet, values, page, sums, count - 1) }
}
