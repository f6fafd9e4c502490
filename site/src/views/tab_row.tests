import test_tabs { BrowserTab, becomes_true, css }
import ../page_helpers {
  choose_example, degeneration_line, is_scrolled_into_view, lit_tab, start_sheet,
}

with test_tabs

fn eleven_pages(width: Int) -> BrowserTab {
  tab = start_sheet(
    "1 0 0 0 0 0 0 0 0 0 1",
    "1 0 0 0 0 0 0 0 0 1",
    2,
    totals: "1 0 0 0 0 0 0 0 0 0",
  )
  tab.resize(width, 800)
  tab
}

fn shows_lit(tab: BrowserTab, name: Str) -> Bool {
  lit_tab(tab) == [Text(name)]
    and is_scrolled_into_view(tab, "[aria-selected=true]", ".pages", slack: 0.0)
}

test "opening a late page scrolls the row to its tab, and leaves the window where it is" {
  set_time_limit(120s)
  tab = eleven_pages(each(1280, 390))
  expect degeneration_line(tab) == ["Degenerates at page 11"]
  (control, name) = each(("Degenerates at page 11", "E∞"), ("d10(0,9) = 1", "E10"))
  tab.focus(control)
  before = tab.bounding_box(css("h1"))
  tab.click(control)
  expect shows_lit(tab, name) and tab.bounding_box(css("h1")) == before
}

test "the window stays put even when the tabs are above it" {
  set_time_limit(120s)
  tab = eleven_pages(390)
  tab.resize(390, 400)
  tab.focus("Degenerates at page 11")
  before = tab.bounding_box(css(".pages"))
  expect before.y + before.height < 0.0
  tab.press("enter")
  expect shows_lit(tab, "E∞") and tab.bounding_box(css(".pages")) == before
}

test "the row goes back to a page that's opened again, but not when a field on it is picked" {
  set_time_limit(120s)
  tab = eleven_pages(1280)
  (control, name) = each(("Degenerates at page 11", "E∞"), ("d10(0,9) = 1", "E10"))
  tab.click(control)
  tab.scroll_by(css(".pages"), -2000.0, 0.0)
  expect becomes_true(5s, () => is_scrolled_into_view(tab, "[role=tab]:first-child", ".pages"))
  tab.click("{name}(0,0)")
  expect not shows_lit(tab, name)
  tab.click(control)
  expect shows_lit(tab, name)
}

test "a tab that's partly hidden shows in full once it's pressed" {
  set_time_limit(120s)
  tab = eleven_pages(390)
  expect not is_scrolled_into_view(tab, "[role=tab]:nth-child(3)", ".pages")
  tab.point_at(css(".pages"), 300.0, 30.0)
  tab.pointer_down()
  tab.pointer_up()
  expect shows_lit(tab, "E4")
}

test "the row follows a page that's opened by a key, by Undo or by a new sheet" {
  set_time_limit(120s)
  tab = eleven_pages(390)
  tab.press_in("E2", "end")
  expect shows_lit(tab, "E∞")
  for _ in 0..2 { tab.press("left") }
  expect shows_lit(tab, "E9")
  tab.click("Undo")
  expect shows_lit(tab, "E∞")
  tab.click("Redo")
  expect shows_lit(tab, "E9")
  choose_example(tab, :two_hopfs)
  expect shows_lit(tab, "E2")
}

test "random use never panics while the row scrolls" {
  set_time_limit(120s)
  eleven_pages(390).run_random_steps(30)
}
