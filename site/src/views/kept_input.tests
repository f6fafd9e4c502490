import random
import test_tabs
import ../page_helpers {
  StillTabRow, degeneration_line, open_sheet, press_all, saved_sheet, shown, start_sheet, summary,
  text_in, with_text,
}
import ../rules/helpers { dimension, rank, sheet_of, total }
import ../rules/shape { Quantity, Shape }
import ../rules/sheet { Sheet }
import ./tab_row { TabRow }

with test_tabs, TabRow = StillTabRow {}

test "a field's old value is kept when it's typed back after an arrow key with nowhere to go" {
  set_time_limit(120s)
  tab = start_sheet("1 0 1", "1 1", 2, totals: "1 1")
  tab.click("H1")
  press_all(tab, "0 {each("down", "up")} 1 {each("enter", "tab")}")
  expect tab.value("H1") == "1" and summary(tab) == ["No arrow has to act"]
  expect degeneration_line(tab) == ["Degenerates at page 2"]
  tab.click("Undo")
  expect tab.value("H1") == "0" and degeneration_line(tab) == ["Degenerates at page 3"]
  tab.click("Redo")
  expect tab.value("H1") == "1"
  tab.reload()
  expect tab.value("H1") == "1" and degeneration_line(tab) == ["Degenerates at page 2"]
}

test "a field can be erased again after an arrow key with nowhere to go" {
  set_time_limit(120s)
  tab = start_sheet("1 0 1", "1 1", 2, totals: "1")
  tab.click("H2")
  press_all(tab, "0 down backspace enter")
  expect not saved_sheet(tab).entries.has(total(2)) and shown(tab, "H2") == "0–1"
  expect degeneration_line(tab) == ["Degenerates somewhere from page 2 to page 3"]
  tab.click("E2(2,0)")
  press_all(tab, "2 down 1 enter")
  expect tab.value("E2(2,0)") == "1"
  expect degeneration_line(tab) == ["Degenerates somewhere from page 2 to page 3"]
}

// Each of these has an arrow key with nowhere to go. The title has no quantity.
const fields: List<(Text, Quantity?)> = [
  ("Title", none),
  ("H0", total(0)),
  ("H1", total(1)),
  ("E2(2,0)", dimension(2, 2, 0)),
  ("d2(0,1)", rank(2, 0, 1)),
]

fn first_sheet() -> Sheet {
  sheet_of(Shape { columns: 3, rows: 2 }, [(total(1), "1"), (dimension(2, 0, 1), "1")])
}

test "whatever keys came before, ending an entry keeps what the field then holds" {
  set_time_limit(120s)
  var rng = random.new(each(0..2)), sheet = first_sheet()
  tab = open_sheet(sheet)
  (name, place) = fields[each(0..fields.size)]
  var endings: List<Text> = ["enter", "tab", "shift+tab"]
  if place is not none {
    endings.extend(["shift+enter", "up", "down", "home left", "end right"])
  }

  for _ in 0..40 {
    // With so few texts, one that the field held earlier often comes back.
    tab.type(name, ["", "1", "2", "x"][rng.below(4)])
    if rng.below(4) == 0 { tab.press(["backspace", "1"][rng.below(2)]) }
    sheet = with_text(sheet, place, tab.value(name))
    press_all(tab, endings[rng.below(endings.size)])
    expect saved_sheet(tab) == sheet and tab.value(name) == text_in(sheet, place)
  }
}
