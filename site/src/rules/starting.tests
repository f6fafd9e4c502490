import ./helpers { dimension, sheet_of, total }
import ./shape { Quantity }

test "lists that begin with 1 start a fibration, with just its base and its fibre typed" {
  typed: List<(Quantity, Str)> = [
    (dimension(1, 0, 0), "1"),
    (dimension(1, 1, 0), "?"),
    (dimension(1, 2, 0), "9999"),
    (dimension(1, 0, 1), "2-9999"),
  ]
  wanted = sheet_of(Shape { columns: 3, rows: 2, first_page: 1 }, typed)
  expect from_lists("1, ?, 9999", " 1  2..9999", "", 1) == Sheet { ..wanted, is_fibration: true }
}

test "other lists fill every cell, and take only whole numbers" {
  typed: List<(Quantity, Str)> = [
    (dimension(2, 0, 0), "2"),
    (dimension(2, 1, 0), "1"),
    (dimension(2, 0, 1), "6"),
    (dimension(2, 1, 1), "3"),
  ]
  wanted = sheet_of(Shape { columns: 2, rows: 2, is_top_open: true }, typed)
  expect from_lists("2 1", "1 3 ...", "", 2) == wanted
  (base, fibre) = each(("2 ?", "1 1"), ("1 1-2", "0 1"), ("? 1", "1 1"), ("2 100", "1 100"))
  expect from_lists(base, fibre, "", 2) fails :base_or_fibre
}

test "three dots at the end open an edge, and don't count as a column" {
  base = each("1 0 1 ...", "1 0 1...", "1,0,1,…", "1 0 1 ... ,")
  expect from_lists(base, "1 1", "", 2).shape == Shape { columns: 3, rows: 2, is_right_open: true }
  expect from_lists("1", "{"1 ".repeat(12)}...", "", 2).shape
    == Shape { columns: 1, rows: 12, is_top_open: true }
}

test "a list is refused if it's empty, too long, or has dots anywhere else" {
  base =
    each("", "...", "1 ... 1", "1 ... ...", "1 ..", "1 x", "1 10000", "1 1 1 1 1 1 1 1 1 1 1 1 1")
  expect from_lists(base, "1 1", "", 2) fails :base_or_fibre
  expect from_lists("1 1", base, "", 2) fails :base_or_fibre
}

test "totals are typed from degree 0, and may not outrun the diagonals" {
  blank = Sheet { shape: Shape { columns: 2, rows: 2, is_right_open: true } }
  expect with_totals(blank, words_of(" ")) == blank
  expect with_totals(blank, words_of("1, ? >=2"))
    == sheet_of(blank.shape, [(total(0), "1"), (total(1), "?"), (total(2), "2+")])
  expect with_totals(blank, words_of(each("1 2 1 0", "1 2 1 ?", "1 x", "1 ..."))) fails :totals(3)
}

type Digit = Int where 0 <= it <= 9
type Place { number: Digit?, has_space_before: Bool, has_space_after: Bool }

fn Place.text(self) -> Text {
  word = @number.map(it => "{it}") else ""
  "{if @has_space_before { " " } else { "" }}{word}{if @has_space_after { " " } else { "" }}"
}

test "each number between commas lands in the degree of its place, or the list is refused" (
  drawn: List<Place>,
  last: Digit,
  has_last_comma: Bool,
) {
  places = drawn[..min(drawn.size, 4)]
  list = "{places.map(it => "{it.text()},").join("")}{last}{if has_last_comma { ", " } else { "" }}"
  numbers = places.map(it => it.number) + [some(last)]
  blank = Sheet { shape: Shape { columns: 5, rows: 1 } }
  if numbers.has(none) {
    expect from_lists(list, "1", "", 2) fails :empty_place
    expect from_lists("1", list, "", 2) fails :empty_place
    expect from_lists("", "", list, 2) fails :empty_place
    return
  }

  (as_base, as_fibre) = (from_lists(list, "1", "", 2), from_lists("1", list, "", 2))
  as_totals = with_totals(blank, words_of(list))
  for degree, number in numbers {
    wanted = number.map(it => Range.exactly(it))
    expect as_base.entries.get(dimension(2, degree, 0)) == wanted
    expect as_fibre.entries.get(dimension(2, 0, degree)) == wanted
    expect as_totals.entries.get(total(degree)) == wanted
  }
}
