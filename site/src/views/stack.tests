// The tabs, and which page is open. tab_row.tests has their scrolling.
import test_tabs { css, open_tab }
import ../page_helpers { StillTabRow, enter, lit_tab, open_sheet }
import ../rules/shape { Shape }
import ../rules/sheet { Sheet }

with test_tabs, TabRow = StillTabRow {}

test "adding a row leaves her looking at E∞, with what she typed there" {
  tab = open_tab("/")
  tab.click("E∞")
  enter(tab, "E∞(0,3)", "1")
  tab.click("Add a row")
  expect lit_tab(tab) == ["E∞"]
  expect tab.value("E∞(0,3)") == "1"
}

test "the open page and the picked cell keep their names while the grid changes size" {
  set_time_limit(120s)
  tab = open_sheet(Sheet { shape: Shape { columns: 4, rows: 3 } })
  page = each("E2", "E∞")
  tab.click(page)
  tab.focus("{page}(0,1)")

  // E∞ is page 4 at first, and these take it up to 6 and down to 3.
  grow = ["Add a column", "Add a row", "Add a column", "Add a row"]
  shrink = ["Undo", "Undo", "Undo", "Undo", "Remove a column", "Undo", "Redo"]
  for button in grow[..] + shrink {
    tab.click(button)
    expect (button, lit_tab(tab)) == (button, [Text(page)])
    expect tab.texts(css(".why h2 .sr-only")) == ["{page}(0,1) is unknown"]
  }
}

test "with 12 rows and an open right edge, page 12 comes before E∞" {
  tab = open_sheet(Sheet { shape: Shape { columns: 1, rows: 12, is_right_open: true } })
  for page in ["E12", "E∞"] {
    tab.click(page)
    expect lit_tab(tab) == [Text(page)]
    expect tab.count(css(".arrow")) == (if page == "E12" { 1 } else { 0 })
  }
}
