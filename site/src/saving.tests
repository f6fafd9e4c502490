// What the browser keeps of the sheet, and what happens if that can't be read.
import test_tabs { css, open_tab }
import ./page_helpers { StillTabRow, enter, shown }
import ./views/tab_row { TabRow }

with test_tabs, TabRow = StillTabRow {}

test "the sheet outlasts a reload, and two tabs keep each other's entries" {
  tab = open_tab("/")
  other = open_tab("/")
  tab.type("d2(2,1)", "0")
  tab.press("enter")
  other.type("d2(4,1)", "1")
  other.press("enter")
  expect tab.is_disabled("Undo")
  tab.reload()
  expect tab.value("d2(2,1)") == "0" and tab.value("d2(4,1)") == "1"
}

test "a sheet that was saved before the switches opens with all three off" {
  tab = open_tab("/")
  saved = `{"title":"Old","shape":{"columns":3,"rows":2,"first_page":2},"entries":[[{"total":0},{"low":4,"high":4}]]}`
  tab.store(:local, "sheet", saved)
  tab.store(:local, "replaced sheets", "[{saved}]")
  tab.reload()
  expect shown(tab, "E2(0,0)") == "4" and tab.is_visible("Replaced sheets")
  expect not ["Goes on rightward", "Goes on upward", "Fibration"].any(it => tab.is_checked(it))
}

test "a saved entry that's outside its grid is refused" {
  tab = open_tab("/")
  saved = `{"shape":{"columns":1,"rows":1},"entries":[[{"total":0},{"low":4}]]}`
  tab.store(:local, "sheet", saved)
  tab.reload()
  expect tab.value("H0") == "≥4"
  tab.store(:local, "sheet", saved.replace(`"total":0`, `"total":9`))
  tab.reload()
  expect tab.is_visible("2 arrows must act")
}

test "she's told when what was saved can't be read, and its text is kept" {
  tab = open_tab("/")
  expect tab.count(css(".alert")) == 0
  (key, notice) = each(
    ("sheet", "Your saved sheet couldn't be read, so this is an example."),
    ("replaced sheets", "Your replaced sheets couldn't be read."),
  )
  off_its_grid = `{"shape":{"columns":1,"rows":1},"entries":[[{"total":9},{"low":4}]]}`
  damaged = each(off_its_grid.first_bytes(40), off_its_grid)
  saved = if key == "sheet" { Text(damaged) } else { "[{damaged}]" }
  tab.store(:local, key, saved)
  tab.reload()
  expect tab.texts(css(".alert")) == [Text(notice)]
  enter(tab, "Title", "Thesis")
  tab.click("New sheet")
  tab.click("Start blank")
  expect tab.count(css(".alert")) == 0 and tab.stored(:local, "{key}.unread") == saved
}
