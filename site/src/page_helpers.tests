// What the page tests share: ways to get a sheet, to work on it, and to read the page back.
import json
import test_tabs { BoundingBox, BrowserTab, css, open_tab }
import ./rules/examples { Example }
import ./rules/range { Range }
import ./rules/saving { read_sheet }
import ./rules/shape { Quantity, Shape }
import ./rules/sheet { Sheet }
import ./views/tab_row { TabRow }
import ./wording

// Measuring the tabs would move every test to Chromium, so that's left to views/tab_row.tests.
pub data StillTabRow {}

pub StillTabRow is TabRow {
  fn show_open_tab(self) {}
}

pub fn choose_example(tab: BrowserTab, example: Example) {
  tab.click("Examples")
  tab.click(example.title)
}

pub fn submit_new_sheet(tab: BrowserTab, base: Str, fibre: Str, first_page: Int, totals: Str = "") {
  tab.click("New sheet")
  tab.type("Base", base)
  tab.type("Fibre", fibre)
  tab.type("Totals", totals)
  tab.type("First page", "Page {first_page}")
  tab.click(if base.is_empty() and totals.is_empty() { "Start blank" } else { "Start" })
}

// The next three each open a new tab.
pub fn open_example(example: Example) -> BrowserTab {
  tab = open_tab("/")
  choose_example(tab, example)
  tab
}

pub fn start_sheet(base: Str, fibre: Str, first_page: Int, totals: Str = "") -> BrowserTab {
  tab = open_tab("/")
  submit_new_sheet(tab, base, fibre, first_page, totals: totals)
  tab
}

pub fn open_sheet(sheet: Sheet) -> BrowserTab {
  tab = open_tab("/")
  tab.store(:local, "sheet", json.encode(sheet))
  tab.reload()
  tab
}

pub fn enter(tab: BrowserTab, name: Str, text: Str) {
  tab.type(name, text)
  tab.press("enter")
}

// Presses keys that are separated by spaces.
pub fn press_all(tab: BrowserTab, keys: Str) {
  for key in keys.split(' ') { tab.press(key) }
}

// Goes by the tab's name, whether or not it's marked "= E∞".
pub fn turn_to(tab: BrowserTab, shape: Shape, page: Int) {
  name = "E{wording.page_name(shape, page)}"
  tab.click(if tab.texts(css("[role=tab]")).has(name) { name } else { "{name} = E∞" })
}

// Turns to a page, and gives the quantities that then have a field, with their names.
pub fn fields_on(tab: BrowserTab, shape: Shape, page: Int) -> List<(Quantity, Text)> {
  turn_to(tab, shape, page)
  shape.quantities()
    .map(it => (it, wording.name(shape, it)))
    .filter(((_, name)) => tab.count(css("input[aria-label='{name}']")) == 1)
}

// What's seen in a field: anything that's drawn over it, or else its text, or else its placeholder.
pub fn shown(tab: BrowserTab, name: Str) -> Text {
  if tab.texts(css("input[aria-label='{name}'] + *")) is [over] { return over }
  if tab.value(name).is_empty() {
    tab.attribute(name, "placeholder") else ""
  } else {
    tab.value(name)
  }
}

// The heading of the findings, and then the arrows or entries that are named below it.
pub fn summary(tab: BrowserTab) -> List<Text> { tab.texts(css(".summary h2, .summary .sr-only")) }

pub fn degeneration_line(tab: BrowserTab) -> List<Text> { tab.texts(css(".degeneration")) }

pub const caveat =
  "While the first page has open cells, ranges may be too wide, and a contradiction may be missed."

pub fn page_names(tab: BrowserTab) -> Text { tab.texts(css("[role=tab]")).join(" ") }

pub fn lit_tab(tab: BrowserTab) -> List<Text> { tab.texts(css("[role=tab][aria-selected=true]")) }

pub fn saved_sheet(tab: BrowserTab) -> Sheet {
  read_sheet(tab.stored(:local, "sheet") else panic("nothing's saved"))
    else panic("it's unreadable")
}

// `slack` is how many pixels it may stick out by.
pub fn is_inside(inner: BoundingBox, outer: BoundingBox, slack: F64 = 0.0) -> Bool {
  outer.x - slack <= inner.x
    and inner.x + inner.width <= outer.x + outer.width + slack
    and outer.y - slack <= inner.y
    and inner.y + inner.height <= outer.y + outer.height + slack
}

// Only scrolling sideways counts. A scroller stops at a whole pixel, so it needs some slack.
pub fn is_scrolled_into_view(tab: BrowserTab, part: Str, scroller: Str, slack: F64 = 1.0) -> Bool {
  (inner, outer) = (tab.bounding_box(css(part)), tab.bounding_box(css(scroller)))
  is_inside(BoundingBox { ..inner, y: outer.y, height: outer.height }, outer, slack: slack)
}

// These two are a model of one box on the sheet. The title has no quantity.
pub fn text_in(sheet: Sheet, place: Quantity?) -> Text {
  quantity = place else return copy sheet.title
  sheet.entries.get(quantity)?.text() else ""
}

pub fn with_text(take sheet: Sheet, place: Quantity?, text: Str) -> Sheet {
  quantity = place else return Sheet { ..sheet, title: text }
  if text.is_empty() { sheet.entries.swap_remove(quantity) }
  if text.to_int() is some(number) { sheet.entries[quantity] = Range.exactly(number) }
  sheet
}
