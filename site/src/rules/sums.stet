// The sums that are shown under a page. One that isn't known is none.
import ./solver { Solution }

pub fn diagonal_sums(solution: Solution, page: Int) -> List<Int?> {
  shape = solution.sheet.shape

  // The last page's diagonals are the totals, which can be settled while their cells are open.
  if page == shape.last_page() and not solution.is_contradiction() { return final_totals(solution) }

  List.filled_by(shape.diagonal_count(), n => {
    var sum = 0
    for cell in shape.diagonal(page, n) { sum += try solution.range(:dimension(cell)).only() }
    some(sum)
  })
}

pub fn final_totals(solution: Solution) -> List<Int?> {
  List.filled_by(
    solution.sheet.shape.diagonal_count(),
    n => solution.range(:total(n)).only().map(it => Int(it)),
  )
}

pub fn alternating_sum(diagonals: [Int?]) -> Int? {
  var sum = 0
  for n, diagonal in diagonals {
    sum += (try diagonal) * (if n % 2 == 0 { 1 } else { -1 })
  }

  sum
}
