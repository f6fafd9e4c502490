// Filling blanks and resizing.
import test_tabs { css, open_tab }
import ../page_helpers {
  StillTabRow, choose_example, degeneration_line, enter, open_example, saved_sheet, shown,
  start_sheet, summary,
}
import ../rules/helpers { sheet_of, total }
import ./tab_row { TabRow }

with test_tabs, TabRow = StillTabRow {}

test "filling blanks spares what's typed, what's marked unknown and what can't be zero" {
  tab = open_tab("/")
  tab.click("New sheet")
  tab.click("Start blank")
  tab.type("E2(0,0)", "?")
  tab.type("d2(0,1)", "2")
  tab.click("Fill blanks with 0")
  expect tab.value("E2(0,0)") == "?" and tab.value("E2(4,3)") == "0"
  expect tab.value("E2(2,0)") == "" and tab.attribute("E2(2,0)", "placeholder") == "≥2"
}

test "blanks aren't filled during a contradiction, which hides those that can't be 0" {
  tab = open_example(:unknown_fibre)
  expect shown(tab, "E2(0,3)") == "1"
  enter(tab, "H0", "2")
  expect tab.is_visible("These 2 entries contradict each other")
  expect tab.is_disabled("Fill blanks with 0")
}

test "shrinking the grid and opening an example can both be undone" {
  tab = open_tab("/")
  tab.click("E2(6,4)")
  tab.click("Remove a column")
  expect tab.has_text(css(".toast"), "6 entries didn't fit.")
  choose_example(tab, :unknown_fibre)
  expect tab.attribute("E2(0,3)", "placeholder") == "1" and tab.value("E2(0,3)") == ""
  tab.click("Undo")
  tab.click("Undo")
  expect tab.value("E2(6,4)") == "1" and tab.is_disabled("Undo")
  tab.click("Redo")
  expect tab.is_visible("6 columns")
}

test "filling blanks can make a contradiction without asking, and one Undo takes it all back" {
  tab = start_sheet("", "", 2)
  for name in ["H0", "H1"] { enter(tab, name, "1") }
  tab.click("Fill blanks with 0")
  expect tab.count(css("dialog[open]")) == 0 and tab.value("E2(0,0)") == ""
  expect tab.texts(css(".culprit-chip .sr-only")) == ["E2(0,1) = 0", "E2(1,0) = 0", "H1 = 1"]
  expect tab.is_disabled("Fill blanks with 0")
  tab.click("Undo")
  expect saved_sheet(tab)
    == sheet_of(Shape { columns: 5, rows: 4 }, [(total(0), "1"), (total(1), "1")])
}

test "a grid of 12 columns and one row can't grow wider or shorter, and has no arrow" {
  tab = start_sheet("1 0 0 0 0 0 0 0 0 0 0 1", "1", 2)
  expect tab.is_disabled("Add a column") and tab.is_disabled("Remove a row")
  expect not tab.is_disabled("Remove a column") and not tab.is_disabled("Add a row")
  expect shown(tab, "H11") == "1" and summary(tab) == ["No arrow has to act"]
  expect degeneration_line(tab) == ["Degenerates at page 2"]
  expect tab.has_text(css(".summary"), "Every rank is settled.")
}
