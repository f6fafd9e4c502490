// The page as a whole. Each of its subjects has a test file of its own, as README.md says.
import test_tabs { css, open_tab }
import ./page_helpers { StillTabRow, degeneration_line, enter, shown, start_sheet, summary }

with test_tabs, TabRow = StillTabRow {}

test "README.md's first sheet goes as it's shown" {
  tab = start_sheet("1 0 1", "1 1", 2)
  expect shown(tab, "d2(0,1)") == "0–1" and summary(tab) == ["No arrow has to act"]
  enter(tab, "H1", "0")
  expect summary(tab) == ["1 arrow must act", "d2(0,1) = 1"]
  expect degeneration_line(tab) == ["Degenerates at page 3"]
  expect List.filled_by(4, n => shown(tab, "H{n}")).join(" ") == "1 0 0 1"
  tab.click("d2(0,1)")
  expect tab.texts(css(".reason")) == [
    "What survives on diagonal 1 adds up to its total.",
    "Cell (0,1) keeps whatever its arrows don't take.",
  ]
  expect tab.texts(css(".equation")) == [
    "H1 = 0, typed = E ∞ 0,1 + E ∞ 1,0",
    "E 2 0,1 = 1, typed = E ∞ 0,1 = 0, step 1 + rk d 2 0,1",
  ]
  expect tab.texts(css(".conclusion .sr-only")) == ["E∞(0,1) = 0", "d2(0,1) = 1"]
  expect tab.texts(css(".why .chip .sr-only")) == ["E2(0,1) = 1", "H1 = 0"]
}

test "random use never panics" {
  set_time_limit(120s)
  open_tab("/").run_random_steps(60)
}
