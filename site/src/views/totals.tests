// The sums under the grid.
import test_tabs { css, open_tab }
import ../page_helpers { StillTabRow, enter, open_example }
import ./tab_row { TabRow }

with test_tabs, TabRow = StillTabRow {}

test "the diagonals are added up, and a page that's open has no alternating sum" {
  tab = open_tab("/")
  expect tab.texts(css(".sum")).join(" ") == "1 1 1 2 2 2 2 2 1 1 1"
  expect tab.texts(css("td.euler")) == ["0", "0"]
  tab.click("E3")
  expect tab.texts(css(".sum")).join(" ") == "1 0 0 ? ? ? ? ? 0 0 1"
  expect tab.texts(css("td.euler")) == ["?", "0"]
}

test "the last page's diagonals are the totals, even where its cells are open" {
  tab = open_example(:iwasawa)
  tab.click("E∞")
  expect tab.texts(css(".on-page td")).join(" ") == "1 4 8 10 8 4 1 0"
  enter(tab, "H2", "")
  enter(tab, "H3", "")
  expect tab.texts(css(".on-page td")).join(" ") == "1 4 ? ? 8 4 1 ?"
}

test "during a contradiction, the last page adds up only its own entries" {
  tab = open_example(:impossible)
  tab.click("E∞")
  enter(tab, "E∞(0,0)", "3")
  expect tab.texts(css(".on-page td")).join(" ") == "3 ? ? ? ? ? ?"
}
