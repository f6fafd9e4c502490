// How quantities and ranges are put into words.
import ./rules/law { Law, all_laws }
import ./rules/range { Range }
import ./rules/rule { Rule }
import ./rules/shape { Cell, Quantity, Shape }

pub fn page_name(shape: Shape, page: Int) -> Text {
  if page == shape.last_page() { "∞" } else { "{page}" }
}

pub fn place(cell: Cell) -> Text { "({cell.p},{cell.q})" }

// A name in plain text, such as "E2(0,1)", "d2(0,1)" or "H3".
pub fn name(shape: Shape, quantity: Quantity) -> Text {
  match quantity {
    :dimension(cell) => "E{page_name(shape, cell.page)}{place(cell)}"
    :rank(cell) => "d{cell.page}{place(cell)}"
    :total(n) => "H{n}"
    :beyond(n) => "H{n} beyond"
  }
}

// What's assumed outside the grid.
pub fn outside(shape: Shape) -> Str {
  match (shape.is_right_open, shape.is_top_open) {
    (false, false) => "Everything outside the grid is 0."
    (true, false) => "The right edge is open. Everything above the grid is 0."
    (false, true) => "The top edge is open. Everything right of the grid is 0."
    (true, true) => "The top and right edges are open."
  }
}

// What follows a name to state its range, such as "= 2" or "≤ 3".
pub fn relation(range: Range) -> Text {
  if range.only() is some(only) { return "= {only}" }
  match (range.low, range.high) {
    (0, none) => "is unknown"
    (low, none) => "≥ {low}"
    (0, some(high)) => "≤ {high}"
    (low, some(high)) => "is {low} to {high}"
  }
}

pub fn reason_for(shape: Shape, rule: Rule) -> Text {
  match rule {
    :sum(equation) => reason(shape, equation.laws)
    :corner(cell) => "In a fibration, cell {place(cell)} is 1."
    :product(cell) => "In a fibration, cell {place(cell)} is the base's {place(cell.in_base())} times the fibre's {place(cell.in_fibre())}."
  }
}

// Says why the equation that these laws add up to is true.
fn reason(shape: Shape, laws: [Law]) -> Text {
  if laws is [:diagonal(n)] {
    reach = if shape.crosses_edge(n) { ", in the grid and beyond its edge," } else { "" }
    return "What survives on diagonal {n}{reach} adds up to its total."
  }

  if laws.size == all_laws(shape).size {
    if not shape.has_open_edge() { return "The alternating sum is the same on every page." }
    return "Count the whole grid, even degrees against odd. Each arrow cancels, unless it crosses an edge."
  }

  var cells = List<Cell>(), diagonals = List<Text>()
  for law in laws {
    match law {
      :turn(cell) => if not cells.has(cell.on_page(0)) { cells.push(cell.on_page(0)) }
      :diagonal(n) => diagonals.push("{n}")
    }
  }

  places = cells.sorted_by(cell => (cell.p, cell.q)).map(cell => place(cell))
  if diagonals.is_empty() and places.size == 1 {
    return "Cell {places[0]} keeps whatever its arrows don't take."
  }

  parts =
    [listed("cell", places), listed("diagonal", diagonals)].filter(part => not part.is_empty())
  "Count {parts.join(" and ")} together, even degrees against odd. Whatever passes between them cancels."
}

fn listed(noun: Str, items: [Text]) -> Text {
  match items.size {
    0 => ""
    1 => "{noun} {items[0]}"
    else => "{noun}s {items.join(", ")}"
  }
}
