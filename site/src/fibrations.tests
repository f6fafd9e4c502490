// The whole page, with Fibration on.
import test_tabs { BrowserTab, css }
import ./page_helpers {
  StillTabRow, caveat, enter, open_sheet, saved_sheet, shown, start_sheet, summary,
}
import ./rules/examples { Example }
import ./rules/helpers { dimension }
import ./rules/range { Range }
import ./rules/shape { Shape }
import ./rules/sheet { Sheet }
import ./views/tab_row { TabRow }

with test_tabs, TabRow = StillTabRow {}

// A fibration of 3 columns by 2 rows, with nothing typed.
fn small_fibration() -> BrowserTab {
  tab = open_sheet(Sheet { shape: Shape { columns: 3, rows: 2 } })
  tab.click("Fibration")
  tab
}

test "the Fibration switch fills in products, types none of them, and is saved and undone" {
  tab = small_fibration()
  expect shown(tab, "E2(0,0)") == "1" and tab.is_visible(caveat)
  for (name, text) in [("E2(1,0)", "0"), ("E2(2,0)", "2"), ("E2(0,1)", "3")] {
    enter(tab, name, text)
  }

  expect shown(tab, "E2(2,1)") == "6" and not tab.is_visible(caveat)
  tab.click("E2(2,1)")
  expect tab.texts(css(".reason"))
    == ["In a fibration, cell (2,1) is the base's (2,0) times the fibre's (0,1)."]
  expect tab.texts(css(".equation > *")).join(" ")
    == "E 2 2,1 = E 2 2,0 = 2, typed × E 2 0,1 = 3, typed"
  tab.click("Fibration")
  expect shown(tab, "E2(2,1)") == "?" and shown(tab, "E2(0,0)") == "?"
  tab.click("Undo")
  tab.reload()
  expect tab.is_checked("Fibration") and shown(tab, "E2(2,1)") == "6"
  expect saved_sheet(tab).entries.size == 3
}

test "a fibration's first page has its base and its fibre labelled" {
  set_time_limit(120s)
  tab = small_fibration()
  corner = tab.bounding_box("E2(0,0)")
  expect tab.bounding_box(css(".board text", text: "Base")).y > corner.y + corner.height
  expect tab.bounding_box(css(".board text", text: "Fibre")).x < corner.x
  expect tab.count(css(".square.factor")) == 4
  tab.click("E∞")
  expect tab.count(css(".factor-label, .square.factor")) == 0
}

test "a contradiction says that it rests on Fibration only if it does" {
  tab = small_fibration()
  enter(tab, "E2(0,0)", "2")
  expect tab.is_visible("This entry leads to a contradiction")
  expect tab.has_text(css(".contradiction"), "This rests on Fibration")
  expect tab.texts(css(".equation > *")).join(" ") == "E 2 0,0 = 2, typed = 1"
  enter(tab, "H0", "3")
  expect tab.texts(css(".culprit-chip .sr-only")) == ["E2(0,0) = 2", "H0 = 3"]
  expect not tab.has_text(css(".contradiction"), "Fibration")
}

test "that some arrow must act is said to rest on Fibration only if it does" {
  tab = start_sheet("", "", 2)
  tab.click("Fibration")
  for (name, text) in [("E2(1,0)", "1"), ("E2(0,2)", "1"), ("H3", "0")] { enter(tab, name, text) }
  expect summary(tab) == ["Some arrow must act", "E2(0,2) = 1", "E2(1,0) = 1", "H3 = 0"]
  expect tab.has_text(css(".summary"), "This rests on Fibration.")
  enter(tab, "H2", "0")
  expect summary(tab) == ["Some arrow must act", "E2(0,2) = 1", "H2 = 0"]
  expect not tab.has_text(css(".summary"), "Fibration")
}

test "on a fibration, only the blanks of the base and the fibre are filled" {
  tab = small_fibration()
  enter(tab, "E2(2,0)", "1")
  enter(tab, "E2(0,1)", "?")
  tab.click("Fill blanks with 0")
  expect tab.value("E2(1,0)") == "0" and saved_sheet(tab).entries.size == 3
}

test "a new column of a fibration has one blank to fill" {
  tab = start_sheet("1 ? 1", "1 1", 2)
  tab.click("Add a column")
  var wanted = saved_sheet(tab)
  wanted.entries[dimension(2, 3, 0)] = Range.exactly(0)
  tab.click("Fill blanks with 0")
  expect saved_sheet(tab) == wanted
}

// What's seen along the bottom row or up the left column of page 2, with no field picked.
fn reading(tab: BrowserTab, axis: Str, count: Int) -> Text {
  tab.focus("Title")
  List
    .filled_by(count, n => shown(tab, if axis == "base" { "E2({n},0)" } else { "E2(0,{n})" }))
    .join(" ")
}

test "the fibre of the path space of S³ is worked out, as far as the grid goes" {
  tab = start_sheet("1 0 0 1", "1 ? ? ? ? ? ? ...", 2, totals: "1 0 0 0 0 0 0 0 0 0")
  expect Sheet { ..saved_sheet(tab), title: Example.loop_space.title } == Example.loop_space.sheet()
  expect reading(tab, "fibre", 7) == "1 0 1 0 1 0 1" and not tab.is_visible(caveat)
  expect summary(tab) == ["3 arrows must act", "d3(0,2) = 1", "d3(0,4) = 1", "d3(0,6) = 1"]
  tab.click("E2(0,4)")
  expect tab.texts(css(".equation > *"))
    .join(" ")
    .contains("E 2 3,2 = E 2 3,0 = 1, typed × E 2 0,2 = 1, step")
  expect tab.texts(css(".conclusion .sr-only")).has("E2(3,2) = 1")
  expect not tab.is_visible("Alternating sum")
  tab.click("Goes on upward")
  expect tab.count(css(".contradiction")) == 1
  tab.click("Undo")
  tab.click("Fibration")
  expect reading(tab, "fibre", 7) == "1 0 ? ? ? ? ?"
  tab.reload()
  expect reading(tab, "fibre", 7) == "1 0 ? ? ? ? ?"
}

test "CP^∞ is worked out as a base, and an arrow runs off the right edge" {
  tab = start_sheet("1 ? ? ? ? ? ? ...", "1 1", 2, totals: "1 0 0 0 0 0 0 0")
  expect Sheet { ..saved_sheet(tab), title: Example.projective_space.title }
    == Example.projective_space.sheet()
  expect reading(tab, "base", 7) == "1 0 1 0 1 0 1"
  expect summary(tab)
    == ["4 arrows must act", "d2(0,1) = 1", "d2(2,1) = 1", "d2(4,1) = 1", "d2(6,1) = 1"]
  tab.click("d2(6,1)")
  expect tab.has_text(css(".description"), "It runs off an open edge.")
  tab.click("Remove a column")
  expect tab.texts(css(".toast")).any(it => it.contains("2 entries didn't fit."))
  expect reading(tab, "base", 6) == "1 0 1 0 1 0" and summary(tab)[0] == "3 arrows must act"
}

test "a fibre that doubles is worked out, and one that passes a billion is left open" {
  tab = start_sheet("1 0 2", "1 ? ? ? ? ...", 2, totals: "1 0 0 0 0 0 0")
  expect reading(tab, "fibre", 5) == "1 2 4 8 16" and shown(tab, "d2(0,5)") == "32"
  enter(tab, "E2(2,0)", "9999")
  expect reading(tab, "fibre", 4) == "1 9999 99980001 ≥1000000000"
  expect tab.count(css(".contradiction")) == 0 and tab.is_visible(caveat)
}

test "a fibre that isn't settled gets ranges, with a warning that they may be too wide" {
  tab = start_sheet("1 0 2 0 1", "1 ? ? ? ...", 2, totals: "1 0 0 0 0 0 0 0")
  expect reading(tab, "fibre", 4) == "1 2 3–4 4–9" and tab.is_visible(caveat)
  enter(tab, "E2(0,2)", "3")
  expect reading(tab, "fibre", 4) == "1 2 3 4–6"
}

test "a product that's typed narrows its fibre, or contradicts its base" {
  tab = start_sheet("1 0 2", "1 ?", 2)
  expect summary(tab) == ["No arrow is known to act"]
  enter(tab, "E2(2,1)", "3-7")
  expect reading(tab, "fibre", 2) == "1 2–3" and shown(tab, "E2(2,1)") == "4–6"
  enter(tab, "E2(2,1)", "4")
  expect reading(tab, "fibre", 2) == "1 2" and summary(tab) == ["No arrow has to act"]
  enter(tab, "E2(2,1)", "3")
  expect tab.texts(css(".culprit-chip .sr-only")) == ["E2(2,0) = 2", "E2(2,1) = 3"]
  expect tab.has_text(css(".contradiction"), "This rests on Fibration")
}

test "narrowing that would never end gives up, and warns that a contradiction may be missed" {
  tab = start_sheet("1 1", "1 ?", 1, totals: "1 2 0")
  expect shown(tab, "E1(0,1)") == "≥20" and tab.is_visible(caveat)
}

test "a cell that's picked says whether it's in the base or the fibre" {
  tab = start_sheet("1 0 1", "1 1", 2)
  for (place, rest) in [
    ("(0,0)", " It's in both the base and the fibre. You typed 1."),
    ("(2,0)", " It's in the base. You typed 1."),
    ("(0,1)", " It's in the fibre. You typed 1."),
    ("(2,1)", ""),
  ] {
    tab.click("E2{place}")
    expect tab.texts(css(".description")) == ["The dimension of {place} on page 2.{rest}"]
  }
}
