// Typing, and the keys and exits that keep it. clicking.tests and undo_keys.tests have the rest.
import random
import test_tabs { css, open_tab }
import ../page_helpers {
  StillTabRow, degeneration_line, enter, fields_on, open_example, open_sheet, press_all,
  saved_sheet, shown, start_sheet, summary, text_in, with_text,
}
import ../rules/examples { Example }
import ../rules/helpers { dimension, rank, sheet_of, total }
import ../rules/range { Range }
import ../rules/shape { Quantity, Shape }
import ../rules/sheet { Sheet }
import ./tab_row { TabRow }

with test_tabs, TabRow = StillTabRow {}

test "text that isn't a number is refused, and the entry stays" {
  tab = open_tab("/")
  tab.type("E2(0,1)", "-2")
  tab.press("enter")
  expect tab.has_text(css(".toast"), "E2(0,1) wasn't changed.")
  expect tab.value("E2(0,1)") == "1"
}

test "a digit replaces what a field held" {
  set_time_limit(120s)
  tab = open_tab("/")
  tab.click("E2(0,1)")
  tab.press("2")
  tab.press("right")
  expect tab.value("E2(0,1)") == "2" and tab.is_focused("E2(1,1)")
}

test "after Enter, a digit replaces the number that was just typed" {
  set_time_limit(120s)
  tab = open_example(:hopf)
  tab.click("E2(0,1)")
  for key in ["2", "enter", "3", "enter"] { tab.press(key) }
  expect tab.value("E2(0,1)") == "3"
}

test "typing replaces what a field holds, whatever Enter did with it" {
  set_time_limit(120s)
  tab = open_example(:hopf)
  name = each("E2(0,1)", "d2(0,1)", "H1")

  // These are kept, left unchanged, respelled, narrowed, refused and erased.
  for text in ["12", "3", "03", ">=1", "0..4", "?", "3x", ""] {
    enter(tab, name, text)
    tab.press("3")
    tab.press("enter")
    expect (text, tab.value(name)) == (text, "3")
  }
}

test "an arrow key keeps what was typed and moves on" {
  tab = open_tab("/")
  tab.type("E2(0,1)", "1..4")
  tab.press("up")
  expect tab.is_focused("E2(0,2)") and tab.value("E2(0,1)") == "1–4"
}

test "an arrow key keeps what was typed at the edge of the grid" {
  tab = open_example(:hopf)
  tab.type("E2(2,1)", "7")
  tab.press("right")
  expect tab.is_visible("These 2 entries contradict each other")
  expect tab.is_focused("E2(2,1)")
}

test "each key that ends an entry keeps it, in every field, as one step to undo" {
  set_time_limit(120s)
  sheet = Sheet { shape: Shape { columns: 3, rows: 2, first_page: each(0..=2) } }
  tab = open_sheet(sheet)
  key = each("enter", "tab", "up", "down", "left", "right")
  for page in [sheet.shape.first_page, sheet.shape.last_page()] {
    for (quantity, name) in fields_on(tab, sheet.shape, page) {
      tab.type(name, "7")
      if key == "left" { tab.press("home") }
      tab.press(key)
      expect saved_sheet(tab).entries == Map.of([quantity], it => (it, Range.exactly(7)))
      tab.click("Undo")
      expect tab.value(name) == "" and tab.is_disabled("Undo")
    }
  }
}

test "a number that's typed just before a reload is kept" {
  tab = open_example(:hopf)
  tab.type("H1", "0-2")
  tab.reload()
  expect tab.value("H1") == "0–2"
}

test "whatever field is being typed in is kept, however the page is left" {
  set_time_limit(120s)
  tab = open_example(:hopf)
  name = each("Title", "E2(0,1)", "d2(0,1)", "H1")
  tab.type(name, "12")
  match each("reload", "close", "hide") {
    "reload" => tab.reload()
    "close" => tab.close()
    // A phone may end a hidden tab with no further warning.
    else => tab.hide()
  }

  expect open_tab("/").value(name) == "12"
}

test "closing a tab that only has a field picked leaves another tab's entry there alone" {
  idle = open_example(:hopf)
  name = each("Title", "H1")
  idle.focus(name)
  idle.hide()
  busy = open_tab("/")
  enter(busy, name, "12")
  idle.close()
  expect busy.value(name) == "12"
}

test "typing goes with its field, if another tab takes that away" {
  tab = open_example(:hopf)
  (name, kept) = each(("E2(2,1)", "1"), ("d2(0,1)", ""), ("H3", "1"))
  tab.type(name, "7")
  other = open_tab("/")
  other.click("Remove a column")
  other.click("Undo")
  expect tab.value(name) == kept
  tab.reload()
  expect saved_sheet(tab) == Example.hopf.sheet()
}

test "in the title, Enter keeps the text and leaves the caret, and an arrow key keeps nothing" {
  set_time_limit(120s)
  tab = start_sheet("", "", 2)
  tab.click("Title")
  press_all(tab, "a {each("enter", "shift+enter")} b right")
  expect tab.value("Title") == "ab" and tab.is_focused("Title") and saved_sheet(tab).title == "a"
}

test "with nowhere to go, an arrow key selects a field's text only if it ends an entry" {
  set_time_limit(120s)
  tab = open_example(:hopf)
  tab.click("H3")
  press_all(tab, "5 down 6 enter end down 7 enter")
  expect tab.value("H3") == "67"
}

test "a field's old value is kept when it's typed back after an arrow key with nowhere to go" {
  set_time_limit(120s)
  tab = start_sheet("1 0 1", "1 1", 2, totals: "1 1")
  tab.click("H1")
  press_all(tab, "0 {each("down", "up")} 1 {each("enter", "tab")}")
  expect tab.value("H1") == "1" and summary(tab) == ["No arrow has to act"]
  expect degeneration_line(tab) == ["Degenerates at page 2"]
  tab.click("Undo")
  expect tab.value("H1") == "0" and degeneration_line(tab) == ["Degenerates at page 3"]
  tab.click("Redo")
  expect tab.value("H1") == "1"
  tab.reload()
  expect tab.value("H1") == "1" and degeneration_line(tab) == ["Degenerates at page 2"]
}

test "a field can be erased again after an arrow key with nowhere to go" {
  set_time_limit(120s)
  tab = start_sheet("1 0 1", "1 1", 2, totals: "1")
  tab.click("H2")
  press_all(tab, "0 down backspace enter")
  expect not saved_sheet(tab).entries.has(total(2)) and shown(tab, "H2") == "0–1"
  expect degeneration_line(tab) == ["Degenerates somewhere from page 2 to page 3"]
  tab.click("E2(2,0)")
  press_all(tab, "2 down 1 enter")
  expect tab.value("E2(2,0)") == "1"
  expect degeneration_line(tab) == ["Degenerates somewhere from page 2 to page 3"]
}

// Each of these has an arrow key with nowhere to go. The title has no quantity.
const fields: List<(Text, Quantity?)> = [
  ("Title", none),
  ("H0", total(0)),
  ("H1", total(1)),
  ("E2(2,0)", dimension(2, 2, 0)),
  ("d2(0,1)", rank(2, 0, 1)),
]

fn first_sheet() -> Sheet {
  sheet_of(Shape { columns: 3, rows: 2 }, [(total(1), "1"), (dimension(2, 0, 1), "1")])
}

test "whatever keys came before, ending an entry keeps what the field then holds" {
  set_time_limit(120s)
  var rng = random.new(each(0..2)), sheet = first_sheet()
  tab = open_sheet(sheet)
  (name, place) = fields[each(0..fields.size)]
  var endings: List<Text> = ["enter", "tab", "shift+tab"]
  if place is not none {
    endings.extend(["shift+enter", "up", "down", "home left", "end right"])
  }

  for _ in 0..40 {
    // With so few texts, one that the field held earlier often comes back.
    tab.type(name, ["", "1", "2", "x"][rng.below(4)])
    if rng.below(4) == 0 { tab.press(["backspace", "1"][rng.below(2)]) }
    sheet = with_text(sheet, place, tab.value(name))
    press_all(tab, endings[rng.below(endings.size)])
    expect saved_sheet(tab) == sheet and tab.value(name) == text_in(sheet, place)
  }
}
