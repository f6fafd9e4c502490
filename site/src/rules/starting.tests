import ./helpers { dimension, sheet_of, total }
import ./shape { Quantity }

test "lists that begin with 1 start a fibration, with just its base and its fibre typed" {
  typed: List<(Quantity, Str)> = [
    (dimension(1, 0, 0), "1"),
    (dimension(1, 1, 0), "?"),
    (dimension(1, 2, 0), "9999"),
    (dimension(1, 0, 1), "2-9999"),
  ]
  wanted = sheet_of(Shape { columns: 3, rows: 2, first_page: 1 }, typed)
  expect from_base_and_fibre("1, ?, 9999", " 1  2..9999", 1)
    == Sheet { ..wanted, is_fibration: true }
}

test "other lists fill every cell, and take only whole numbers" {
  typed: List<(Quantity, Str)> = [
    (dimension(2, 0, 0), "2"),
    (dimension(2, 1, 0), "1"),
    (dimension(2, 0, 1), "6"),
    (dimension(2, 1, 1), "3"),
  ]
  wanted = sheet_of(Shape { columns: 2, rows: 2, is_top_open: true }, typed)
  expect from_base_and_fibre("2 1", "1 3 ...", 2) == wanted
  (base, fibre) = each(("2 ?", "1 1"), ("1 1-2", "0 1"), ("? 1", "1 1"), ("2 100", "1 100"))
  expect from_base_and_fibre(base, fibre, 2) is none
}

test "three dots at the end open an edge, and don't count as a column" {
  base = each("1 0 1 ...", "1 0 1...", "1,0,1,…", "1 0 1 ... ,")
  expect from_base_and_fibre(base, "1 1", 2)?.shape
    == Shape { columns: 3, rows: 2, is_right_open: true }
  expect from_base_and_fibre("1", "{"1 ".repeat(12)}...", 2)?.shape
    == Shape { columns: 1, rows: 12, is_top_open: true }
}

test "a list is refused if it's empty, too long, or has dots anywhere else" {
  base =
    each("", "...", "1 ... 1", "1 ... ...", "1 ..", "1 x", "1 10000", "1 1 1 1 1 1 1 1 1 1 1 1 1")
  expect from_base_and_fibre(base, "1 1", 2) is none and from_base_and_fibre("1 1", base, 2) is none
}

test "totals are typed from degree 0, and may not outrun the diagonals" {
  blank = Sheet { shape: Shape { columns: 2, rows: 2, is_right_open: true } }
  expect with_totals(blank, " ") == blank
  expect with_totals(blank, "1, ? >=2")
    == sheet_of(blank.shape, [(total(0), "1"), (total(1), "?"), (total(2), "2+")])
  expect with_totals(blank, each("1 2 1 0", "1 2 1 ?", "1 x", "1 ...")) is none
}
