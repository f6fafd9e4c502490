import test_tabs { BrowserTab, css, open_blank_tab }
import ./app { enter, saved_sheet, start_sheet }
import ./rules/examples { Example }

with test_tabs

const no_room = "There's no room to keep this sheet, so it wasn't replaced. Forgetting replaced sheets may make some."

fn start_small_sheet(tab: BrowserTab) {
  tab.click("New sheet")
  tab.type("Base", "1 1")
  tab.type("Fibre", "1 1")
  tab.click("Start")
}

fn open_hopf(tab: BrowserTab) {
  tab.click("Examples")
  tab.click(Example.hopf.title)
}

test "a saved sheet isn't replaced until there's room to list it" {
  set_time_limit(120s)
  tab = start_sheet("1 0 1 0 1", "1 1", 2, totals: "1 0 0 0 0 1")
  mine = saved_sheet(tab)
  tab.reload()
  tab.set_storage_full(true)
  if each("new sheet", "example") == "example" {
    open_hopf(tab)
  } else {
    start_small_sheet(tab)
    expect tab.is_visible(no_room) and tab.value("Base") == "1 1"
    tab.click("Cancel")
  }

  expect tab.is_visible(no_room) and tab.count(css(".toast")) == 1
  expect tab.is_visible("5 columns") and tab.is_disabled("Undo")
  expect not tab.is_visible("Replaced sheets")
  tab.reload()
  expect tab.is_visible("5 columns") and saved_sheet(tab) == mine
  tab.set_storage_full(false)
  start_small_sheet(tab)
  expect tab.is_visible("2 columns") and tab.is_visible("Replaced sheets")
  tab.reload()
  tab.click("Replaced sheets")
  tab.click("Untitled sheet")
  expect saved_sheet(tab) == mine
}

test "where nothing can be saved, a sheet is replaced all the same" {
  set_time_limit(120s)
  tab = open_blank_tab()
  tab.set_storage_full(true)
  tab.visit("/")
  enter(tab, "H1", "3")
  open_hopf(tab)
  expect tab.value("Title") == Example.hopf.title and tab.is_visible("Replaced sheets")
  tab.click("Undo")
  expect tab.value("Title") == Example.two_hopfs.title and tab.value("H1") == "3"
}
