// Where the cells and the arrows are drawn.
import test_tabs { css, open_tab }
import ../page_helpers { StillTabRow, is_inside, open_sheet, start_sheet }
import ../rules/shape { Shape }
import ../rules/sheet { Sheet }
import ./tab_row { TabRow }

with test_tabs, TabRow = StillTabRow {}

test "arrows are drawn between the right cells, and only where both hold something" {
  tab = open_tab("/")
  expect tab.count(css(".arrow.positive")) == 2 and tab.count(css(".arrow.undecided")) == 4

  // The centers of (0,4) and (2,3) are at (86, 38) and (286, 114).
  expect tab.attribute(css(".arrow:first-of-type .shaft"), "d") == "M 118 50 L 254 102"
  tab.click("E3")
  expect tab.count(css(".arrow")) == 0
  tab.click("E4")
  expect tab.count(css(".arrow")) == 4
}

test "each cell lies above its p, and beside its q" {
  set_time_limit(120s)
  tab = open_sheet(Sheet { shape: Shape { columns: 3, rows: 2 } })
  labels = css(".board text:not(.letter)")
  boxes = tab.bounding_boxes(labels)
  for p in 0..3 {
    for q in 0..2 {
      field = tab.bounding_box("E2({p},{q})")
      below = boxes.find_where(it => field.x < it.x < field.x + field.width) else panic("no p")
      beside = boxes.find_where(it => field.y < it.y < field.y + field.height) else panic("no q")
      expect (tab.texts(labels)[below], tab.texts(labels)[beside]) == ("{p}", "{q}")
    }
  }
}

test "picking a total or a cell lights its diagonal, and picking an arrow lights nothing" {
  set_time_limit(120s)
  tab = start_sheet("1 0 1", "1 1", 2)
  cells = Shape { columns: 3, rows: 2 }.cells(2).map(cell => "E2({cell.p},{cell.q})")
  for (picked, wanted) in [("H2", "E2(1,1) E2(2,0)"), ("E2(2,1)", "E2(2,1)")] {
    tab.click(picked)
    lit = tab.bounding_boxes(css(".square.lit"))
    covered = cells.filter(name => lit.any(square => is_inside(tab.bounding_box(name), square)))
    expect covered.join(" ") == wanted and lit.size == covered.size
  }

  tab.click("d2(0,1)")
  expect tab.count(css(".square.lit")) == 0
}
