import test_tabs { css, open_tab }
import ../page_helpers { StillTabRow, degeneration_line, shown, start_sheet, summary }
import ./tab_row { TabRow }

with test_tabs, TabRow = StillTabRow {}

test "a fibration is started from its Betti numbers, and a total settles its arrow" {
  tab = open_tab("/")
  tab.click("New sheet")
  tab.type("Base", "1, 0, 3")
  expect tab.is_disabled("Start")
  tab.type("Fibre", "1 2")
  tab.click("Start")
  expect tab.value("E2(2,1)") == "" and shown(tab, "E2(2,1)") == "6"
  expect tab.attribute("d2(0,1)", "placeholder") == "0–2"
  tab.type("H2", "1")
  tab.click("E∞")
  expect tab.texts(css(".sum")) == ["1", "0", "1", "6"]
  expect tab.texts(css("td.euler")) == ["−4", "−4"]
}

test "lists that don't both begin with 1 type every cell, and totals can go on a blank grid" {
  tab = start_sheet("2 1", "1 1", 2)
  expect ["E2(0,0)", "E2(1,0)", "E2(0,1)", "E2(1,1)"].map(it => tab.value(it))
    == ["2", "1", "2", "1"]
  expect not tab.is_checked("Fibration")
  blank = start_sheet("", "", 2, totals: "1 ? 2-3")
  expect ["H0", "H1", "H2", "H3"].map(it => blank.value(it)) == ["1", "?", "2–3", ""]
}

test "New sheet says why it refuses a list" {
  tab = open_tab("/")
  tab.click("New sheet")
  (base, totals, advice) = each(
    ("2 ?", "", "Unless both begin with 1, they can't have ?"),
    ("1 1", "1 2 1 0", "Give at most 3 totals, one for each diagonal."),
    ("2 ?", "1 2 1 0", "Unless both begin with 1, they can't have ?"),
    ("2 ?", "1,,1", "A list has an empty place before a comma."),
  )
  tab.type("Base", base)
  tab.type("Fibre", "1 1")
  tab.type("Totals", totals)
  expect tab.is_disabled("Start") and tab.has_text(css("dialog .warning"), advice)
}

test "a list with an empty place is refused, with a warning that says to fill it" {
  tab = open_tab("/")
  tab.click("New sheet")
  tab.type("Base", "1,0,1")
  tab.type("Fibre", "1,1")
  tab.type(each("Totals", "Base", "Fibre"), each("1,,,1", "1,,1", "1, ,1", ",1,0,1"))
  expect tab.is_disabled("Start") and tab.has_text(css("dialog .warning"), "Fill it")
}

test "lists with commas start a sheet, even with spaces round them or one at the end" {
  (base, is_open) = each(("1,0,1", false), ("1 , 0, 1,", false), ("1,0,1,...", true))
  tab = start_sheet(base, "1,1", 2, totals: "1,0,0,1")
  expect tab.is_visible("3 columns") and tab.is_checked("Goes on rightward") == is_open
  expect summary(tab)[0] == "1 arrow must act"
  expect degeneration_line(tab) == ["Degenerates at page 3"]
}
