// The tabs, and which page is open. tab_row.tests has their scrolling.
import test_tabs { css, open_tab }
import ../page_helpers { StillTabRow, enter, lit_tab, open_example, open_sheet, start_sheet }
import ../rules/shape { Shape }
import ../rules/sheet { Sheet }
import ./tab_row { TabRow }

with test_tabs, TabRow = StillTabRow {}

test "adding a row leaves her looking at E∞, with what she typed there" {
  tab = open_tab("/")
  tab.click("E∞")
  enter(tab, "E∞(0,3)", "1")
  tab.click("Add a row")
  expect lit_tab(tab) == ["E∞"]
  expect tab.value("E∞(0,3)") == "1"
}

test "the open page and the picked cell keep their names while the grid changes size" {
  set_time_limit(120s)
  tab = open_sheet(Sheet { shape: Shape { columns: 4, rows: 3 } })
  page = each("E2", "E∞")
  tab.click(page)
  tab.focus("{page}(0,1)")

  // E∞ is page 4 at first, and these take it up to 6 and down to 3.
  grow = ["Add a column", "Add a row", "Add a column", "Add a row"]
  shrink = ["Undo", "Undo", "Undo", "Undo", "Remove a column", "Undo", "Redo"]
  for button in grow[..] + shrink {
    tab.click(button)
    expect (button, lit_tab(tab)) == (button, [Text(page)])
    expect tab.texts(css(".why h2 .sr-only")) == ["{page}(0,1) is unknown"]
  }
}

test "with 12 rows and an open right edge, page 12 comes before E∞" {
  tab = open_sheet(Sheet { shape: Shape { columns: 1, rows: 12, is_right_open: true } })
  for page in ["E12", "E∞"] {
    tab.click(page)
    expect lit_tab(tab) == [Text(page)]
    expect tab.count(css(".arrow")) == (if page == "E12" { 1 } else { 0 })
  }
}

test "a page that shrinking took away is open again once the grid grows" {
  tab = start_sheet("", "", 2)
  tab.click("E4")
  tab.click("Remove a column")
  expect lit_tab(tab) == ["E∞"]
  tab.click("Add a column")
  expect lit_tab(tab) == ["E4"]
}

test "a miniature has a line for each arrow, and a dot for each cell that's small if it's empty" {
  tab = open_example(:hopf)

  // The drawing's y runs downward, so on this grid of two rows it's 1 - q.
  (position, large, lines) = each((1, "0,0 0,1 2,0 2,1", 1), (2, "0,0 2,1", 0))
  miniature = "[role=tab]:nth-child({position}) .miniature"
  expect tab.count(css("{miniature} circle")) == 6
  for p in 0..3 {
    for q in 0..2 {
      radius = tab.attribute(css("{miniature} circle[cx='{p}'][cy='{1 - q}']"), "r")
      expect radius == (if large.contains("{p},{q}") { "0.24" } else { "0.07" })
    }
  }

  expect tab.count(css("{miniature} path")) == lines
  expect tab.count(css("{miniature} path[d='M 0 0 L 2 1']")) == lines
}
