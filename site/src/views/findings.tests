// The heading of the findings, and the entries that it names.
import test_tabs { css, open_tab }
import ../page_helpers { StillTabRow, enter, open_example, start_sheet, summary }
import ./tab_row { TabRow }

with test_tabs, TabRow = StillTabRow {}

test "a contradiction names its entries, holds up deduction, and can be erased" {
  tab = open_tab("/")

  // H2 = 0 would force this arrow from its other end too, and either reason could be named.
  tab.type("H2", "")
  tab.type("d2(0,1)", "0")
  tab.press("enter")
  expect tab.texts(css(".culprit-chip .sr-only")) == ["E2(0,1) = 1", "d2(0,1) = 0", "H1 = 0"]
  expect tab.count(css(".field.culprit")) == 3
  expect tab.is_visible("These two sides can't be equal.")
  expect tab.attribute("d2(4,4)", "placeholder") == "?"
  tab.click("Erase d2(0,1)")
  expect tab.count(css(".field.culprit")) == 0 and tab.is_visible("2 arrows must act")
}

test "some arrow must act for the Iwasawa manifold, though no particular one has to" {
  tab = open_example(:iwasawa)
  expect summary(tab)[0] == "Some arrow must act"
  expect tab.has_text(css(".summary"), "Your entries don't settle which.")
  expect tab.has_text(css(".summary"), "18 ranks are still open.")
  expect tab.count(css(".culprit, .culprit-chip, .contradiction")) == 0
  enter(tab, "d1(1,0)", "1")
  expect summary(tab) == ["1 arrow must act", "d1(1,0) = 1"]
}

test "a total that's less than its diagonal is named, with that diagonal's cells" {
  tab = start_sheet("1 3 3 1", "1 2 2 1", 1)
  expect summary(tab) == ["No arrow has to act"]
  enter(tab, "H1", "4-5")
  expect summary(tab) == ["No arrow has to act"]
  enter(tab, "H1", "<=4")
  expect summary(tab) == ["Some arrow must act", "E1(0,1) = 2", "E1(1,0) = 3", "H1 ≤ 4"]
}

test "a cell that has to die may do so on either page, until one is ruled out" {
  tab = start_sheet("", "", 2)
  enter(tab, "E2(0,2)", "1")
  enter(tab, "H2", "0")
  expect summary(tab) == ["Some arrow must act", "E2(0,2) = 1", "H2 = 0"]
  enter(tab, "d2(0,2)", "0")
  expect summary(tab) == ["1 arrow must act", "d3(0,2) = 1"]
}

test "a cell that shrinks needs an arrow, and pressing a named entry goes to it" {
  tab = start_sheet("", "", 2)
  enter(tab, "E2(0,2)", "1")
  tab.click("E∞")
  enter(tab, "E∞(0,2)", "0")
  expect summary(tab) == ["Some arrow must act", "E2(0,2) = 1", "E∞(0,2) = 0"]
  tab.click("E2(0,2) = 1")
  expect tab.name_of(css(".field.selected")) == "E2(0,2)"
}
