// These run in Chromium, which has an undo of its own for text.
import test_tabs { BrowserTab, css }
import ../app { enter, open_example, open_sheet, saved_sheet }
import ../rules/examples { Example }
import ../rules/helpers { total }
import ../rules/sheet { Sheet }
import ./kept_input { press_all }

with test_tabs

fn choose(tab: BrowserTab, example: Example) {
  tab.click("Examples")
  tab.click(example.title)
}

test "Ctrl+Z brings back the sheets before an example, and Ctrl+Y returns to it" {
  set_time_limit(120s)
  tab = open_example(:hopf)
  tab.click("H3")
  press_all(tab, "backspace enter")
  erased = saved_sheet(tab)
  choose(tab, :flags)
  tab.press("ctrl+z")
  expect tab.value("H3") == ""
  expect saved_sheet(tab) == erased and not erased.entries.has(total(3))
  tab.press("ctrl+z")
  expect tab.value("H3") == "1" and saved_sheet(tab) == Example.hopf.sheet()
  press_all(tab, "ctrl+y ctrl+y")
  expect tab.value("H3") == "1" and tab.count(css(".contradiction")) == 0
  tab.click("E∞")
  tab.reload()
  expect tab.value("H3") == "1" and tab.count(css(".contradiction")) == 0
  expect saved_sheet(tab) == Example.flags.sheet()
}

test "Ctrl+Z takes back typing that isn't kept, and otherwise does what Undo does" {
  set_time_limit(120s)
  earlier = Example.circle_bundle.sheet()
  tab = open_sheet(earlier)
  choose(tab, :hopf)
  tab.click("H3")
  press_all(tab, "5 ctrl+z")
  expect tab.value("H3") == "1" and saved_sheet(tab) == Example.hopf.sheet()
  tab.press("tab")
  tab.click("Undo")
  expect saved_sheet(tab) == earlier
  choose(tab, :hopf)
  tab.click("H3")
  press_all(tab, each("backspace", "backspace enter"))
  tab.click("Undo")
  tab.press("ctrl+z")
  expect tab.value("H3") == ""
  tab.click("E∞")
  expect saved_sheet(tab) == earlier
}
