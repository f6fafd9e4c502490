// Everything fits, and nothing covers anything else.
import test_tabs { BoundingBox, css }
import ../page_helpers { StillTabRow, enter, fields_on, is_inside, open_sheet, shown, start_sheet }
import ../rules/drawing { tiny_vague_sheet }
import ../rules/shape { Quantity, Shape }
import ../rules/sheet { Sheet }
import ./tab_row { TabRow }

with test_tabs, TabRow = StillTabRow {}

test "totals of three digits can all be read in a window 1280 wide" {
  set_time_limit(120s)
  tab = start_sheet("1 0 22 0 1", "1 4 6 4 1", 2)
  tab.resize(1280, 800)
  expect not tab.overflows_horizontally(css("html, .totals"))
  for n, total in ["1", "0–4", "18–28", "81–92", "124–134", "81–92", "18–28", "0–4", "1"] {
    expect shown(tab, "H{n}") == total

    // A placeholder never counts as overflowing, so the same text is put in its place to measure.
    tab.type("H{n}", total)
    expect not tab.overflows_horizontally("H{n}")
    tab.type("H{n}", "")
  }
}

// Where a field's text lies, at half an em for each character. Long text is set smaller.
fn lettering(field: BoundingBox, quantity: Quantity, text: Str) -> BoundingBox {
  em = if text.char_count() > 3 { 12.8 } else if quantity is :rank(_) { 14.4 } else { 20.8 }
  width = F64(text.char_count()) * em / 2.0
  BoundingBox {
    x: field.x + (field.width - width) / 2.0,
    y: field.y + (field.height - em) / 2.0,
    width,
    height: em,
  }
}

test "no number is cut off or covered by another field, even on a phone" {
  set_time_limit(120s)
  sheet = tiny_vague_sheet(each(0..4), each(9, 660, 6600))
  tab = open_sheet(sheet)
  tab.resize(320, 800)
  for page in sheet.shape.first_page..=sheet.shape.last_page() {
    fields = fields_on(tab, sheet.shape, page)
    expect not tab.overflows_horizontally(css("html, .field"))
    boxes = tab.bounding_boxes(css("input.field"))
    for (quantity, name) in fields {
      box = tab.bounding_box(name)
      text = lettering(box, quantity, shown(tab, name))
      expect text.width <= box.width - 2.0

      // A later field is drawn over an earlier one.
      expect boxes.last_where(other => other.overlaps(text)) == box
    }
  }
}

test "each arrow that crosses an edge is drawn on the board, with a field that nothing covers" {
  set_time_limit(120s)
  shape = Shape { columns: 5, rows: 4, first_page: 0, is_right_open: true, is_top_open: true }
  tab = open_sheet(Sheet { shape })
  page = each(0..=4)
  tab.click("E{page}")
  (board, fields) = (tab.bounding_box(css(".board")), tab.bounding_boxes(css(".board input")))
  arrows = tab.bounding_boxes(css(".arrow"))

  // Counted by hand. On page 4, five leave the top row and three more come into column 4.
  expect arrows.size == [20, 20, 18, 14, 8][page] and fields.size == 20 + arrows.size
  expect (fields + arrows).all(box => is_inside(box, board, slack: 2.0))
  expect fields.all(box => fields.count(other => other.overlaps(box)) == 1)
}

fn row_height(shape: Shape, window_width: Int) -> F64 {
  tab = open_sheet(Sheet { shape })
  tab.resize(window_width, 800)
  tab.bounding_box("E2(0,0)").y - tab.bounding_box("E2(0,1)").y
}

test "a tall grid's rows are as short as a wide one's" {
  set_time_limit(120s)
  window_width = each(390, 1280, 1920)
  wide = row_height(Shape { columns: 12, rows: 2 }, window_width)
  for tall in [Shape { columns: 4, rows: 7, is_top_open: true }, Shape { columns: 2, rows: 12 }] {
    // A row still has room for a cell and a rank.
    expect 50.0 < row_height(tall, window_width) <= wide + 0.5
  }
}

test "long ranges widen a tall grid's columns, and its rows stay short" {
  set_time_limit(120s)
  tab = start_sheet("1 0 2 0 1", "1 {"? ".repeat(11)}...", 2, totals: "1 {"0 ".repeat(15)}")
  tab.click("E3")
  expect shown(tab, "E3(4,11)") == "0–5064"
  expect tab.bounding_box("E3(0,0)").y - tab.bounding_box("E3(0,1)").y < 52.0
  fields = tab.bounding_boxes(css(".board input"))
  expect fields.all(box => fields.count(other => other.overlaps(box)) == 1)
}

test "the mark moves no tab, so a click that ends an entry lands where it was aimed" {
  tab = start_sheet("1 0 1", "1 1", 2, totals: "1 1 1 1")
  marked = tab.bounding_boxes(css("[role=tab]"))
  expect is_inside(tab.bounding_box(css(".final-mark > *")), marked[0], slack: 2.0)
  enter(tab, "H1", "0")
  expect tab.bounding_boxes(css("[role=tab]")) == marked
}
