// Getting about the page by keyboard.
import test_tabs { becomes_true, css }
import ../page_helpers {
  StillTabRow, fields_on, is_scrolled_into_view, lit_tab, open_example, open_sheet, press_all,
  start_sheet,
}
import ../rules/examples { Example }
import ../rules/shape { Shape }
import ../rules/sheet { Sheet }
import ./tab_row { TabRow }

with test_tabs, TabRow = StillTabRow {}

test "the entries that a cell rests on can be reached from the keyboard" {
  tab = open_example(:hopf)
  tab.click("E∞")
  tab.focus("E∞(0,1)")
  tab.press("shift+enter")
  for _ in 0..3 { tab.press("tab") }
  expect tab.texts(css(".why h2 .sr-only")) == ["E∞(0,1) = 0"]
  expect tab.is_focused("H1 = 0")
}

test "from any field, the keyboard reaches each entry of its explanation, and comes back" {
  set_time_limit(120s)
  example = each(Example.hopf, Example.circle_bundle)
  sheet = example.sheet()
  tab = open_sheet(sheet)
  for page in [sheet.shape.first_page, sheet.shape.last_page()] {
    for (_, name) in fields_on(tab, sheet.shape, page) {
      tab.focus(name)
      entries = tab.texts(css(".findings .chip .sr-only"))
      tab.press("shift+enter")
      if example == :hopf {
        tab.press("tab")
        expect tab.is_focused("Degenerates at page 3")
      }

      for entry in entries {
        tab.press("tab")
        expect tab.texts(css(".chip:focus .sr-only")) == [entry]
      }

      tab.press("escape")
      expect tab.is_focused(name)
    }
  }
}

test "the keyboard can scroll to the alternating sum of a wide sheet" {
  set_time_limit(120s)
  tab = start_sheet("1 2 3 4 5 6 6 5 4 3 2 1", "1 0 0 0 0 0 0 0 0 0 0 1", 2)
  tab.resize(1280, 800)
  tab.focus("H0")
  tab.press("shift+tab")
  for _ in 0..25 { tab.press("right") }
  expect becomes_true(5s, () => is_scrolled_into_view(tab, ".on-page .euler", ".totals"))
}

test "the keyboard can scroll to both ends of the grid and of the totals" {
  set_time_limit(120s)
  tab = open_sheet(Sheet { shape: Shape { columns: each(6, 12), rows: 2 } })
  tab.resize(320, 800)
  (scroller, first_field, left_end, right_end) = each(
    (
      ".board-scroller",
      "E2(0,1)",
      ".board .letter:nth-last-of-type(2)",
      ".board .letter:last-of-type",
    ),
    (".totals", "H0", ".on-page th", ".on-page .euler"),
  )
  expect tab.overflows_horizontally(css(scroller))
  tab.focus(first_field)
  tab.press("shift+tab")
  for (key, end) in [("right", right_end), ("left", left_end)] {
    for _ in 0..20 { tab.press(key) }
    expect becomes_true(5s, () => is_scrolled_into_view(tab, end, scroller))
  }
}

test "Escape goes back to the picked field, even after the line has opened another page" {
  tab = open_example(:hopf)
  tab.click("E2(0,1)")
  press_all(tab, "shift+enter tab enter")
  expect lit_tab(tab) == ["E∞"]
  tab.press("escape")
  expect lit_tab(tab) == ["E2"] and tab.is_focused("E2(0,1)")
}
