import test_tabs { BrowserTab }
import ../app { StillTabRow, degeneration_line, saved_sheet, shown, start_sheet, summary }
import ../rules/helpers { total }
import ./tab_row { TabRow }

with test_tabs, TabRow = StillTabRow {}

// Presses keys that are separated by spaces.
fn press_all(tab: BrowserTab, keys: Str) {
  for key in keys.split(' ') { tab.press(key) }
}

test "a field's old value is kept when it's typed back after an arrow key with nowhere to go" {
  set_time_limit(120s)
  tab = start_sheet("1 0 1", "1 1", 2, totals: "1 1")
  tab.click("H1")
  press_all(tab, "0 {each("down", "up")} 1 {each("enter", "tab")}")
  expect tab.value("H1") == "1" and summary(tab) == ["No arrow has to act"]
  expect degeneration_line(tab) == ["Degenerates at page 2"]
  tab.click("Undo")
  expect tab.value("H1") == "0" and degeneration_line(tab) == ["Degenerates at page 3"]
  tab.click("Redo")
  expect tab.value("H1") == "1"
  tab.reload()
  expect tab.value("H1") == "1" and degeneration_line(tab) == ["Degenerates at page 2"]
}

test "a field can be erased again after an arrow key with nowhere to go" {
  set_time_limit(120s)
  tab = start_sheet("1 0 1", "1 1", 2, totals: "1")
  tab.click("H2")
  press_all(tab, "0 down backspace enter")
  expect not saved_sheet(tab).entries.has(total(2)) and shown(tab, "H2") == "0–1"
  expect degeneration_line(tab) == ["Degenerates somewhere from page 2 to page 3"]
  tab.click("E2(2,0)")
  press_all(tab, "2 down 1 enter")
  expect tab.value("E2(2,0)") == "1"
  expect degeneration_line(tab) == ["Degenerates somewhere from page 2 to page 3"]
}
