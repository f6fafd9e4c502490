// Clicks that end an entry, where keeping that entry moves or changes what's being clicked.
import json
import test_tabs { BrowserTab, becomes_true, css, open_blank_tab, wait }
import ../page_helpers { lit_tab, saved_sheet, start_sheet }
import ../rules/editing { resized }
import ../rules/shape { Shape }
import ../rules/starting { from_lists }

with test_tabs

// The warning about an unreadable sheet goes at the first save. Mending a contradiction shortens
// the page, which then scrolls back, and it turns on Fill blanks with 0. Both turn on Undo.
type Cause = warning_goes | contradiction_goes

// Loads the page afresh, and leaves 1 typed in H1 but not yet kept.
fn begin_entry(tab: BrowserTab, cause: Cause) {
  impossible = from_lists("1 0 1", "1 1", "1 0 1", 2) catch _ { panic("bad lists") }
  with_blank = json.encode(resized(impossible, Shape { ..impossible.shape, columns: 4 }))
  tab.store(:local, "sheet", if cause == :warning_goes { "damaged" } else { with_blank })
  tab.resize(1280, if cause == :warning_goes { 1100 } else { 800 })
  tab.visit("/")
  tab.type("H1", "1")
  if cause == :contradiction_goes {
    top = tab.bounding_box(css("h1")).y
    tab.scroll_by(css(".legend"), 0.0, 40.0)
    expect becomes_true(5s, () => tab.bounding_box(css("h1")).y == top - 40.0)
  }
}

// This goes by position, since a step can't be aimed at a button that's off.
fn press_on(tab: BrowserTab, control: Str) {
  (box, app) = (tab.bounding_box(control), tab.bounding_box(css(".app")))
  tab.point_at(css(".app"), box.x + box.width / 2.0 - app.x, box.y + box.height * 0.9 - app.y)
  tab.pointer_down()
  wait(100ms)
}

test "a click on any control above the grid does what it would have done after Enter" {
  set_time_limit(120s)
  cause = each(Cause.all)
  control = each(
    "Undo",
    "Examples",
    "New sheet",
    "Fill blanks with 0",
    "Remove a column",
    "Add a row",
    "Goes on upward",
    css(".switches label", text: "Fibration"),
    css("[role=tab]:last-child .miniature"),
  )
  tab = open_blank_tab()
  [after_enter, at_once] = [true, false].map(presses_enter => {
    begin_entry(tab, cause)
    if presses_enter { tab.press("enter") }
    press_on(tab, control)
    tab.pointer_up()
    (saved_sheet(tab), tab.screen())
  }) else panic("there are two")

  expect at_once == after_enter
}

test "a click opens a page even if the entry takes away the mark that was clicked" {
  set_time_limit(120s)
  tab = start_sheet("1 0 1", "1 1", 2, totals: "1 1 1 1")
  tab.click("E∞")
  tab.type("H1", "0")
  press_on(tab, css(".final-mark > span"))
  tab.pointer_up()
  expect lit_tab(tab) == ["E2"] and tab.count(css(".contradiction")) == 1
}

test "a press that's dragged off a button keeps the entry, and does no more" {
  set_time_limit(120s)
  tab = start_sheet("1 0 1", "1 1", 2, totals: "1 1 1 1")
  tab.type("H1", "0")
  press_on(tab, "Add a row")
  tab.hover(css("h1"))
  tab.pointer_up()
  expect tab.is_visible("2 rows") and tab.count(css(".contradiction")) == 1
}

test "a tap that ends an entry does its job too" {
  set_time_limit(120s)
  tab = open_blank_tab()
  tab.add_touch_screen()
  begin_entry(tab, :warning_goes)
  tab.tap("Add a row")
  expect tab.is_visible("6 rows") and tab.value("H1") == "1"
}

test "a press that never ends doesn't hold up entries from the keyboard" {
  set_time_limit(120s)
  tab = start_sheet("1 0 1", "1 1", 2, totals: "1 1 1 1")
  press_on(tab, "Add a row")
  for key in ["0", "tab"] { tab.press_in("H1", key) }
  expect tab.count(css(".contradiction")) == 1
}
