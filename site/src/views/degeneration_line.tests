// The line that says where the sequence degenerates, and the mark on that page's tab.
import test_tabs { css, open_tab }
import ../page_helpers {
  StillTabRow, caveat, choose_example, degeneration_line, enter, lit_tab, open_example, page_names,
  saved_sheet, shown, start_sheet, summary,
}
import ../rules/examples { Example }
import ./tab_row { TabRow }

with test_tabs, TabRow = StillTabRow {}

test "the Hopf fibration degenerates at E∞, which is given by its number and isn't marked" {
  tab = open_example(:hopf)
  expect degeneration_line(tab) == ["Degenerates at page 3"] and page_names(tab) == "E2 E∞"
  tab.click("Degenerates at page 3")
  expect lit_tab(tab) == ["E∞"]
}

test "the line opens the marked page by mouse or keyboard, and leaves nothing to undo" {
  tab = open_tab("/")
  enter(tab, "Title", "Mine")
  before = saved_sheet(tab)
  choose_example(tab, :flags)
  expect page_names(tab) == "E2 E3 = E∞ E∞"
  expect tab.name_of(css("[role=tab]:nth-child(2)")) == "E3 = E∞"
  match each("mouse", "enter", "space") {
    "mouse" => tab.click("Degenerates at page 3")
    key => tab.press_in("Degenerates at page 3", key)
  }

  expect lit_tab(tab) == ["E3 = E∞"] and saved_sheet(tab) == Example.flags.sheet()
  tab.click("Undo")
  expect saved_sheet(tab) == before
}

test "the line and the mark follow each change, and go during a contradiction" {
  tab = start_sheet("1 0 1", "1 1", 2, totals: "1 1 1 1")
  expect degeneration_line(tab) == ["Degenerates at page 2"] and page_names(tab) == "E2 = E∞ E∞"
  enter(tab, "H1", "0")
  expect tab.count(css(".contradiction")) == 1
  expect degeneration_line(tab).is_empty() and page_names(tab) == "E2 E∞"
  enter(tab, "H2", "0")
  expect degeneration_line(tab) == ["Degenerates at page 3"] and page_names(tab) == "E2 E∞"
  for _ in 0..2 { tab.click("Undo") }
  expect degeneration_line(tab) == ["Degenerates at page 2"] and page_names(tab) == "E2 = E∞ E∞"
  for _ in 0..2 { tab.click("Redo") }
  expect degeneration_line(tab) == ["Degenerates at page 3"] and page_names(tab) == "E2 E∞"
  for _ in 0..2 { tab.click("Undo") }
  tab.reload()
  expect degeneration_line(tab) == ["Degenerates at page 2"] and page_names(tab) == "E2 = E∞ E∞"
}

test "a sequence can degenerate at page 0 or page 1" {
  (first_page, totals, page, tabs) =
    each((0, "1 2 1", 0, "E0 = E∞ E1 E∞"), (1, "1 2 1", 1, "E1 = E∞ E∞"), (1, "1 1 0", 2, "E1 E∞"))
  tab = start_sheet("1 1", "1 1", first_page, totals: totals)
  expect degeneration_line(tab) == ["Degenerates at page {page}"] and page_names(tab) == tabs
}

test "a sequence with an open edge degenerates after its longest arrows, if one of them acts" {
  (example, page, tabs) =
    each((Example.loop_space, 4, "E2 E3 E∞"), (Example.projective_space, 3, "E2 E∞"))
  tab = open_example(example)
  expect degeneration_line(tab) == ["Degenerates at page {page}"] and page_names(tab) == tabs
}

test "until the page is forced, the line gives its limits, and there's nothing to press or mark" {
  tab = open_tab("/")
  expect degeneration_line(tab) == ["Degenerates somewhere from page 3 to page 5"]
  expect tab.count(css(".degeneration button, .final-mark")) == 0
  for name in ["d2(2,1)", "d2(2,4)"] { enter(tab, name, "0") }
  expect degeneration_line(tab) == ["Degenerates at page 5"]
  expect page_names(tab) == "E2 E3 E4 E5 = E∞ E∞"
}

test "what may happen beyond an open edge keeps the page from being named" {
  tab = open_example(:flags)
  tab.click("Goes on upward")
  expect degeneration_line(tab) == ["Degenerates somewhere from page 3 to page 7"]
  tab.click("Goes on rightward")
  expect degeneration_line(tab) == ["Degenerates no sooner than page 3, if at all"]
  expect tab.count(css(".degeneration button, .final-mark")) == 0
}

test "a 0 in the fibre says nothing beyond an open edge, so its row keeps the page from being named" {
  tab = start_sheet("1 ? ? ? ? ? ? ...", "1 1 0", 2, totals: "1 0 0 0 0 0 0 0")
  expect summary(tab)[0] == "4 arrows must act"
  expect degeneration_line(tab) == ["Degenerates somewhere from page 3 to page 4"]
  expect tab.has_text(css(".summary"), "Every rank is settled.")
  tab.click("Remove a row")
  expect summary(tab)[0] == "4 arrows must act"
  expect degeneration_line(tab) == ["Degenerates at page 3"]
}

test "the line shows along with the warning about open cells, and stays when that goes" {
  tab = start_sheet("1 0 2", "1 1-5", 2, totals: "1 0")
  expect shown(tab, "E2(0,1)") == "1–2"
  expect summary(tab) == ["1 arrow must act", "d2(0,1) is 1 to 2"]
  expect degeneration_line(tab) == ["Degenerates at page 3"] and tab.is_visible(caveat)
  enter(tab, "H2", "1")
  expect shown(tab, "E2(0,1)") == "1" and shown(tab, "H3") == "2"
  expect degeneration_line(tab) == ["Degenerates at page 3"] and not tab.is_visible(caveat)
}
