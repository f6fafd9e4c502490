import ./drawing { scribbled, small_closed_sheet }
import ./helpers { dimension, rank, sheet_of, total }
import ./solver { solve }

// E∞ is page 4 of the wide grid, and page 3 of the narrow one.
const wide = Shape { columns: 4, rows: 3 }
const narrow = Shape { columns: 3, rows: 3 }

test "shrinking keeps what fits, and E∞ takes the place of the page that goes" {
  sheet = sheet_of(wide, [
    (dimension(2, 0, 2), "5"),
    (dimension(2, 3, 0), "1"),
    (dimension(4, 0, 2), "1-2"),
    (dimension(3, 0, 2), "4"),
    (dimension(3, 1, 1), "4"),
    (rank(2, 0, 2), "1"),
    (rank(2, 1, 2), "1"),
    (rank(3, 0, 2), "1"),
    (total(4), "?"),
    (total(5), "0"),
  ])
  expect resized(sheet, narrow) == sheet_of(narrow, [
    (dimension(2, 0, 2), "5"),
    (dimension(3, 0, 2), "1-2"),
    (rank(2, 0, 2), "1"),
    (total(4), "?"),
  ])
}

test "growing leaves the new page blank, and shrinking again gives the sheet back" {
  sheet = sheet_of(narrow, [(dimension(2, 0, 2), "5"), (dimension(3, 0, 2), "1-2")])
  grown = resized(sheet, wide)
  expect grown == sheet_of(wide, [(dimension(2, 0, 2), "5"), (dimension(4, 0, 2), "1-2")])
  expect resized(grown, narrow) == sheet
}

test "any one of the blanks can be 0 without a contradiction" {
  set_time_limit(120s)
  var tried = 0
  for seed in 0..100 {
    sheet = scribbled(seed, small_closed_sheet(seed))
    for blank in blanks(solve(sheet)) {
      expect not solve(with_zeros(sheet, [blank])).is_contradiction()
      tried += 1
    }
  }

  expect tried >= 100
}
