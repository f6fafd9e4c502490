// Filling blanks and resizing.
import test_tabs { css, open_tab }
import ../page_helpers { StillTabRow, choose_example, enter, open_example, shown }
import ./tab_row { TabRow }

with test_tabs, TabRow = StillTabRow {}

test "filling blanks spares what's typed, what's marked unknown and what can't be zero" {
  tab = open_tab("/")
  tab.click("New sheet")
  tab.click("Start blank")
  tab.type("E2(0,0)", "?")
  tab.type("d2(0,1)", "2")
  tab.click("Fill blanks with 0")
  expect tab.value("E2(0,0)") == "?" and tab.value("E2(4,3)") == "0"
  expect tab.value("E2(2,0)") == "" and tab.attribute("E2(2,0)", "placeholder") == "≥2"
}

test "blanks aren't filled during a contradiction, which hides those that can't be 0" {
  tab = open_example(:unknown_fibre)
  expect shown(tab, "E2(0,3)") == "1"
  enter(tab, "H0", "2")
  expect tab.is_visible("These 2 entries contradict each other")
  expect tab.is_disabled("Fill blanks with 0")
}

test "shrinking the grid and opening an example can both be undone" {
  tab = open_tab("/")
  tab.click("E2(6,4)")
  tab.click("Remove a column")
  expect tab.has_text(css(".toast"), "6 entries didn't fit.")
  choose_example(tab, :unknown_fibre)
  expect tab.attribute("E2(0,3)", "placeholder") == "1" and tab.value("E2(0,3)") == ""
  tab.click("Undo")
  tab.click("Undo")
  expect tab.value("E2(6,4)") == "1" and tab.is_disabled("Undo")
  tab.click("Redo")
  expect tab.is_visible("6 columns")
}
