// What a field shows of its entry, and of what's deduced.
import json
import test_tabs { css, open_tab }
import ../page_helpers { StillTabRow, enter, fields_on, open_example, open_sheet, shown, summary }
import ../rules/drawing { tiny_vague_sheet }
import ../rules/solver { solve }
import ./tab_row { TabRow }

with test_tabs, TabRow = StillTabRow {}

test "typed values and deduced ones are kept apart" {
  tab = open_tab("/")
  expect tab.value("E2(0,1)") == "1"
  expect tab.value("d2(0,1)") == "" and tab.attribute("d2(0,1)", "placeholder") == "1"
  expect tab.attribute("d2(2,1)", "placeholder") == "0–1"
}

test "a rank is subtracted from both ends, and erasing it opens them again" {
  tab = open_tab("/")
  tab.type("d2(2,1)", "1")
  tab.click("E3")
  expect tab.attribute("E3(2,1)", "placeholder") == "0"
  expect tab.attribute("E3(4,0)", "placeholder") == "0"
  tab.click("E2")
  tab.type("d2(2,1)", "")
  tab.click("E3")
  expect tab.attribute("E3(4,0)", "placeholder") == "0–1"
}

test "a cell that's asked about shows its answer, and still holds the question" {
  tab = open_example(:hopf)
  tab.type("E2(0,1)", "?")
  tab.click("H0")
  expect shown(tab, "E2(0,1)") == "1"
  tab.reload()
  expect shown(tab, "E2(0,1)") == "1" and tab.texts(css(".board .narrowed.forced")) == ["1"]
  tab.click("E2(0,1)")
  expect shown(tab, "E2(0,1)") == "?"
  enter(tab, "H1", "")
  expect shown(tab, "E2(0,1)") == "≥1" and tab.count(css(".board .narrowed.forced")) == 0
}

test "a typed range shows how far it's narrowed, and widens when the reason goes" {
  tab = open_example(:circle_bundle)
  expect summary(tab) == ["No arrow has to act"]
  tab.type("H1", ">=1")
  tab.click("H0")
  expect shown(tab, "H1") == "2–3" and tab.count(css(".totals .narrowed.forced")) == 0
  enter(tab, "H2", "2")
  expect shown(tab, "H1") == "2" and tab.texts(css(".totals .narrowed.forced")) == ["2"]
  tab.click("Undo")
  expect shown(tab, "H1") == "2–3"
}

test "during a contradiction, a narrowed rank shows just what was typed" {
  tab = open_example(:hopf)
  tab.type("d2(0,1)", "0-5")
  tab.click("H0")
  expect shown(tab, "d2(0,1)") == "1"
  enter(tab, "H0", "7")
  expect shown(tab, "d2(0,1)") == "0–5"
}

test "every field shows what's known, gives back its entry when picked, and saves nothing deduced" {
  set_time_limit(120s)
  sheet = tiny_vague_sheet(each(0..12), 3)
  (tab, solution) = (open_sheet(sheet), solve(sheet))
  for page in sheet.shape.first_page..=sheet.shape.last_page() {
    fields = fields_on(tab, sheet.shape, page)
    expect fields.size == tab.count(css("input.field"))
    for (quantity, name) in fields {
      expect shown(tab, name) == solution.range(quantity).text()
      tab.click(name)
      typed = sheet.entries.get(quantity)?.text()
      expect tab.value(name) == (typed else "")
      if typed is some(text) { expect shown(tab, name) == text }
      tab.press("enter")
    }
  }

  expect tab.stored(:local, "sheet") == json.encode(sheet) and tab.is_disabled("Undo")
}

test "what's seen of a field and its heading calls a value forced only when it is" {
  set_time_limit(120s)
  sheet = tiny_vague_sheet(each(0..4), 3)
  (tab, shape, solution) = (open_sheet(sheet), sheet.shape, solve(sheet))
  for (quantity, name) in fields_on(tab, shape, shape.first_page) {
    range = solution.range(quantity)
    expect (tab.count(css("input.forced[aria-label='{name}']")) == 1) == (range.high == range.low)

    // The other tests read the copy that's for screen readers.
    tab.focus(name)
    expect tab.texts(css(".why h2 .math"))[0].ends_with(" {wording.relation(range)}")
  }
}
