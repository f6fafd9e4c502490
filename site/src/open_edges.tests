// The whole page, on sheets that go on rightward or upward.
import test_tabs { css }
import ./page_helpers { StillTabRow, enter, open_example, page_names, shown, start_sheet, summary }
import ./views/tab_row { TabRow }

with test_tabs, TabRow = StillTabRow {}

test "a sequence that's cut off to fit is a contradiction, and the page says what it assumes" {
  // S¹ → S^∞ → CP^∞, as far as column 4. The arrow from (4,1) would leave the grid.
  tab = start_sheet("1 0 1 0 1", "1 1", 2)
  enter(tab, "H5", "0")
  expect tab.texts(css(".culprit-chip .sr-only")) == ["E2(0,1) = 1", "E2(4,0) = 1", "H5 = 0"]
  expect tab.is_visible("Everything outside the grid is 0.")
}

test "opening an edge lets a class die beyond it, and closing it drops the ranks that crossed" {
  tab = start_sheet("", "", 2)
  for _ in 0..2 { tab.click("Remove a column") }
  enter(tab, "E2(2,3)", "1")
  enter(tab, "H5", "0")
  expect tab.is_visible("These 2 entries contradict each other")
  tab.click("Goes on rightward")
  expect page_names(tab) == "E2 E3 E4 E∞"
  expect summary(tab) == ["Some arrow must act", "E2(2,3) = 1", "H5 = 0"]
  enter(tab, "d2(2,3)", "0")
  tab.click("E3")
  enter(tab, "d3(2,3)", "0")
  expect summary(tab) == ["1 arrow must act", "d4(2,3) = 1"]
  tab.click("Goes on rightward")
  expect tab.has_text(css(".toast"), "2 entries didn't fit.")
  expect tab.is_visible("These 2 entries contradict each other")
  tab.click("Undo")
  tab.reload()
  expect tab.is_checked("Goes on rightward") and summary(tab) == ["1 arrow must act", "d4(2,3) = 1"]
}

test "the grid, the key and the sums show which edges are open" {
  tab = open_example(:hopf)
  for (switch, edges, key, sums) in [
    (
      "Goes on rightward",
      (1, 0),
      "The right edge is open. Everything above the grid is 0.",
      "1 1 1 —",
    ),
    ("Goes on upward", (1, 1), "The top and right edges are open.", "1 1 — —"),
    (
      "Goes on rightward",
      (0, 1),
      "The top edge is open. Everything right of the grid is 0.",
      "1 1 — —",
    ),
    ("Goes on upward", (0, 0), "Everything outside the grid is 0.", "1 1 1 1"),
  ] {
    tab.click(switch)
    expect (tab.count(css(".open-edge.right")), tab.count(css(".open-edge.top"))) == edges
    expect tab.is_visible(key) and tab.texts(css(".sum")).join(" ") == sums
    expect tab.is_visible("Alternating sum") == (edges == (0, 0))
    expect tab.count(css(".euler")) == (if edges == (0, 0) { 3 } else { 0 })
  }
}

test "a total includes what survives beyond the edge, and its chain says so" {
  tab = open_example(:hopf)
  tab.click("Goes on upward")
  enter(tab, "H3", "5")
  tab.click("E∞")
  expect tab.texts(css(".sum")).join(" ") == "1 0 0 5" and shown(tab, "E∞(2,1)") == "0–1"
  enter(tab, "H3", "0")
  tab.click("E2")
  tab.click("d2(0,2)")
  expect tab.has_text(css(".description"), "It comes in over an open edge.")
  expect tab.texts(css(".conclusion .sr-only")) == ["E∞(2,1) = 0", "d2(0,2) = 1"]
  expect tab.texts(css(".reason"))[0]
    == "What survives on diagonal 3, in the grid and beyond its edge, adds up to its total."
  expect tab.texts(css(".steps li:first-child .equation > *")).join(" ")
    == "H3 = 0, typed = E ∞ 2,1 + H beyond 3"
}
