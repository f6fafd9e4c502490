// How quantities and ranges are put into words.
import ./rules/range { Range }
import ./rules/shape { Cell, Quantity, Shape }

pub fn page_name(shape: Shape, page: Int) -> Text {
  if page == shape.last_page() { "∞" } else { "{page}" }
}

pub fn place(cell: Cell) -> Text { "({cell.p},{cell.q})" }

// A name in plain text, such as "E2(0,1)", "d2(0,1)" or "H3".
pub fn name(shape: Shape, quantity: Quantity) -> Text {
  match quantity {
    :dimension(cell) => "E{page_name(shape, cell.page)}{place(cell)}"
    :rank(cell) => "d{cell.page}{place(cell)}"
    :total(n) => "H{n}"
  }
}

// What follows a name to state its range, such as "= 2" or "≤ 3".
pub fn relation(range: Range) -> Text {
  if range.only() is some(only) { return "= {only}" }
  match (range.low, range.high) {
    (0, none) => "is unknown"
    (low, none) => "≥ {low}"
    (0, some(high)) => "≤ {high}"
    (low, some(high)) => "is {low} to {high}"
  }
}
