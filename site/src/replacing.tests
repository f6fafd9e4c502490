// Replacing a sheet, and getting it back.
import json
import test_tabs { BrowserTab, css, open_blank_tab, open_tab }
import ./page_helpers {
  StillTabRow, choose_example, enter, open_example, open_sheet, saved_sheet, shown, start_sheet,
  submit_new_sheet,
}
import ./rules/drawing { tiny_vague_sheet }
import ./rules/examples { Example }
import ./rules/saving { read_sheets }
import ./rules/shape { Shape }
import ./rules/sheet { Sheet }
import ./views/tab_row { TabRow }

with test_tabs

const no_room = "There's no room to keep this sheet, so it wasn't replaced. Forgetting replaced sheets may make some."

test "looking at an example in a second tab doesn't lose her sheet" with TabRow = StillTabRow {} {
  tab = start_sheet("1 0 3", "1 2", 2)
  enter(tab, "Title", "Thesis")
  other = open_tab("/")
  choose_example(other, :hopf)
  other.close()
  tab.click("Replaced sheets")
  tab.click("Thesis")
  expect tab.value("Title") == "Thesis" and shown(tab, "E2(2,1)") == "6"
}

test "a sheet of her own can be had back, whatever replaced it and whatever became of Undo"
    with TabRow = StillTabRow {} {
  set_time_limit(120s)
  sheet = Sheet { ..tiny_vague_sheet(1, 3), title: "Thesis" }
  tab = open_sheet(sheet)
  if each("example", "new sheet") == "example" {
    choose_example(tab, :hopf)
  } else {
    tab.click("New sheet")
    tab.click("Start blank")
  }

  match each("reload", "another tab", "more sheets") {
    "reload" => tab.reload()
    "another tab" => enter(open_tab("/"), "H0", "5")
    else => {
      for title in ["Homework", "Exam"] {
        enter(tab, "Title", title)
        choose_example(tab, :circle_bundle)
      }

      tab.reload()
    }
  }

  tab.click("Replaced sheets")
  tab.click("Thesis")
  expect saved_sheet(tab) == sheet
}

test "replaced sheets are listed once each, newest first, until she agrees to forget them"
    with TabRow = StillTabRow {} {
  tab = open_example(:hopf)
  expect not tab.is_visible("Replaced sheets")
  enter(tab, "Title", "Thesis")
  tab.click("New sheet")
  tab.click("Start blank")
  enter(tab, "H0", "1")
  for title in ["Thesis", "Untitled sheet"] {
    tab.click("Replaced sheets")
    tab.click(title)
  }

  tab.click("Replaced sheets")
  expect tab.texts(css("[role=menuitem] small")) == ["5 by 4, 1 entry", "3 by 2, 10 entries"]
  tab.click("Forget them…")
  tab.click("Cancel")
  tab.click("Replaced sheets")
  tab.click("Forget them…")
  tab.click("Forget")
  tab.reload()
  expect not tab.is_visible("Replaced sheets") and tab.value("H0") == "1"
}

test "the keyboard stays in the toolbar when forgetting takes the menu away"
    with TabRow = StillTabRow {} {
  tab = start_sheet("1 1", "1 1", 2)
  choose_example(tab, :hopf)
  for control in ["Replaced sheets", "Forget them…", "Forget"] { tab.click(control) }
  expect tab.is_focused(css(".toolbar"))
}

test "a saved sheet isn't replaced until there's room to list it" {
  set_time_limit(120s)
  tab = start_sheet("1 0 1 0 1", "1 1", 2, totals: "1 0 0 0 0 1")
  mine = saved_sheet(tab)
  tab.reload()
  tab.set_storage_full(true)
  if each("new sheet", "example") == "example" {
    choose_example(tab, :hopf)
  } else {
    submit_new_sheet(tab, "1 1", "1 1", 2)
    expect tab.is_visible(no_room) and tab.value("Base") == "1 1"
    tab.click("Cancel")
  }

  expect tab.is_visible(no_room) and tab.count(css(".toast")) == 1
  expect tab.is_visible("5 columns") and tab.is_disabled("Undo")
  expect not tab.is_visible("Replaced sheets")
  tab.reload()
  expect tab.is_visible("5 columns") and saved_sheet(tab) == mine
  tab.set_storage_full(false)
  submit_new_sheet(tab, "1 1", "1 1", 2)
  expect tab.is_visible("2 columns") and tab.is_visible("Replaced sheets")
  tab.reload()
  tab.click("Replaced sheets")
  tab.click("Untitled sheet")
  expect saved_sheet(tab) == mine
}

test "where nothing can be saved, a sheet is replaced all the same" {
  set_time_limit(120s)
  tab = open_blank_tab()
  tab.set_storage_full(true)
  tab.visit("/")
  enter(tab, "H1", "3")
  choose_example(tab, :hopf)
  expect tab.value("Title") == Example.hopf.title and tab.is_visible("Replaced sheets")
  tab.click("Undo")
  expect tab.value("Title") == Example.two_hopfs.title and tab.value("H1") == "3"
}

// How many characters of ASCII Chromium stores for a site, counting the keys.
const quota = 5 * 1024 * 1024

// Unlike `set_storage_full`, this still lets a long text be replaced by a shorter one. Stet's own
// keys take a little of the room that's left.
fn leave_room(tab: BrowserTab, room: Int) {
  tab.store(:local, "filler", "")
  used = tab.stored_keys(:local).sum(key => key.size + (tab.stored(:local, key)?.size else 0))
  tab.store(:local, "filler", "x".repeat(quota - used - room))
}

fn stored_list(tab: BrowserTab) -> List<Sheet> {
  read_sheets(tab.stored(:local, "replaced sheets") else "[]") else []
}

fn titled(title: Str) -> Sheet { Sheet { title, shape: Shape { columns: 2, rows: 2 } } }

test "however little room is left, replacing her sheet either stores it or changes nothing" {
  set_time_limit(120s)
  mine = Sheet { ..Example.flags.sheet(), title: "Thesis" }
  size = json.encode(mine).size
  (list, way) = each(
    (none, "new sheet"),
    (none, "example"),
    (some(json.encode([titled("Exam")])), "replaced sheet"),
    (some("damaged ".repeat(size / 4)), "new sheet"),
  )
  room = each(300, size - 1, size + 300, 4 * size)
  tab = open_sheet(mine)
  tab.store(:local, "replaced sheets", list)
  enter(tab, "Title", "Theses")
  (before, listed) = (saved_sheet(tab), stored_list(tab))
  leave_room(tab, room)
  match way {
    "new sheet" => submit_new_sheet(tab, "1 1", "1 1", 2)
    "example" => choose_example(tab, :hopf)
    else => {
      tab.click("Replaced sheets")
      tab.click("Exam")
    }
  }

  if tab.value("Title") != "Theses" {
    expect room > size and stored_list(tab) == [before] + listed
    return
  }

  expect room < 4 * size and tab.is_visible(no_room)
  if way == "new sheet" { tab.click("Cancel") }
  expect saved_sheet(tab) == before and tab.stored(:local, "replaced sheets") == list
  expect tab.is_visible("Replaced sheets") == not listed.is_empty()
  tab.click("Undo")
  expect saved_sheet(tab) == mine and tab.is_disabled("Undo")
}

test "a sheet that's listed already needs no room to be replaced again" {
  set_time_limit(120s)
  mine = titled("Thesis")
  tab = open_sheet(mine)
  tab.store(:local, "replaced sheets", json.encode([mine]))
  leave_room(tab, 0)
  submit_new_sheet(tab, "", "", 2)
  expect tab.value("Title") == "" and stored_list(tab) == [mine]
}
