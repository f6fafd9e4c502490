// Short ways to write quantities and sheets in tests.
import ./shape { Cell, Quantity, Shape }
import ./sheet { Sheet }
import ./typing { read_range }

pub fn dimension(page: Int, p: Int, q: Int) -> Quantity { :dimension(Cell { page, p, q }) }

pub fn rank(page: Int, p: Int, q: Int) -> Quantity { :rank(Cell { page, p, q }) }

pub fn total(n: Int) -> Quantity { :total(n) }

pub fn sheet_of(shape: Shape, typed: [(Quantity, Str)]) -> Sheet {
  Sheet {
    shape,
    entries: Map.of(
      typed,
      ((quantity, text)) => (quantity, read_range(text) else panic("a bad entry")),
    ),
  }
}
