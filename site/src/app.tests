// The page as a whole. Each of its subjects has a test file of its own, which README.md lists.
import test_tabs { open_tab }
import ./page_helpers { StillTabRow }

with test_tabs, TabRow = StillTabRow {}

test "random use never panics" {
  set_time_limit(120s)
  open_tab("/").run_random_steps(60)
}
