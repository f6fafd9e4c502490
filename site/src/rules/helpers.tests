// Short ways to write quantities and sheets in tests. Those that are drawn are in drawing.tests.
import ./editing { resized }
import ./shape { Cell, Quantity, Shape }
import ./sheet { Sheet }
import ./typing { read_range }

pub fn dimension(page: Int, p: Int, q: Int) -> Quantity { :dimension(Cell { page, p, q }) }

pub fn rank(page: Int, p: Int, q: Int) -> Quantity { :rank(Cell { page, p, q }) }

pub fn total(n: Int) -> Quantity { :total(n) }

pub fn sheet_of(shape: Shape, typed: [(Quantity, Str)]) -> Sheet {
  Sheet {
    shape,
    entries: Map.of(
      typed,
      ((quantity, text)) => (quantity, read_range(text) else panic("a bad entry")),
    ),
  }
}

// The same entries on a closed grid, with blank cells where the edges were open.
pub fn padded(sheet: Sheet, more: Int) -> Sheet {
  shape = Shape {
    columns: sheet.shape.columns + (if sheet.shape.is_right_open { more } else { 0 }),
    rows: sheet.shape.rows + (if sheet.shape.is_top_open { more } else { 0 }),
    first_page: sheet.shape.first_page,
  }

  resized(sheet, shape)
}
