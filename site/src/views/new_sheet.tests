import test_tabs { css, open_tab }
import ../page_helpers { StillTabRow, degeneration_line, start_sheet, summary }
import ./tab_row { TabRow }

with test_tabs, TabRow = StillTabRow {}

test "a list with an empty place is refused, with a warning that says to fill it" {
  tab = open_tab("/")
  tab.click("New sheet")
  tab.type("Base", "1,0,1")
  tab.type("Fibre", "1,1")
  tab.type(each("Totals", "Base", "Fibre"), each("1,,,1", "1,,1", "1, ,1", ",1,0,1"))
  expect tab.is_disabled("Start") and tab.has_text(css("dialog .warning"), "Fill it")
}

test "lists with commas start a sheet, even with spaces round them or one at the end" {
  (base, is_open) = each(("1,0,1", false), ("1 , 0, 1,", false), ("1,0,1,...", true))
  tab = start_sheet(base, "1,1", 2, totals: "1,0,0,1")
  expect tab.is_visible("3 columns") and tab.is_checked("Goes on rightward") == is_open
  expect summary(tab)[0] == "1 arrow must act"
  expect degeneration_line(tab) == ["Degenerates at page 3"]
}
