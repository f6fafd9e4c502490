// These run in Chromium, which has an undo of its own for text.
import random
import test_tabs { css }
import ../page_helpers {
  choose_example, enter, open_example, open_sheet, press_all, saved_sheet, text_in, with_text,
}
import ../rules/examples { Example }
import ../rules/helpers { dimension, total }
import ../rules/shape { Quantity }
import ../rules/sheet { Sheet }

with test_tabs

test "Ctrl+Z brings back the sheets before an example, and Ctrl+Y returns to it" {
  set_time_limit(120s)
  tab = open_example(:hopf)
  tab.click("H3")
  press_all(tab, "backspace enter")
  erased = saved_sheet(tab)
  choose_example(tab, :flags)
  tab.press("ctrl+z")
  expect tab.value("H3") == ""
  expect saved_sheet(tab) == erased and not erased.entries.has(total(3))
  tab.press("ctrl+z")
  expect tab.value("H3") == "1" and saved_sheet(tab) == Example.hopf.sheet()
  press_all(tab, "ctrl+y ctrl+y")
  expect tab.value("H3") == "1" and tab.count(css(".contradiction")) == 0
  tab.click("E∞")
  tab.reload()
  expect tab.value("H3") == "1" and tab.count(css(".contradiction")) == 0
  expect saved_sheet(tab) == Example.flags.sheet()
}

test "Ctrl+Z takes back typing that isn't kept, and otherwise does what Undo does" {
  set_time_limit(120s)
  earlier = Example.circle_bundle.sheet()
  tab = open_sheet(earlier)
  choose_example(tab, :hopf)
  tab.click("H3")
  press_all(tab, "5 ctrl+z")
  expect tab.value("H3") == "1" and saved_sheet(tab) == Example.hopf.sheet()
  tab.press("tab")
  tab.click("Undo")
  expect saved_sheet(tab) == earlier
  choose_example(tab, :hopf)
  tab.click("H3")
  press_all(tab, each("backspace", "backspace enter"))
  tab.click("Undo")
  tab.press("ctrl+z")
  expect tab.value("H3") == ""
  tab.click("E∞")
  expect saved_sheet(tab) == earlier
}

// The sheets that she has had, and which of them is open.
type Past { sheets: List<Sheet>, at: Int = 0 }

fn Past.sheet(self) -> Sheet { @sheets[@at] }

fn Past.change_to(edit self, take next: Sheet) {
  if next == @sheet() { return }
  @sheets.truncate(@at + 1)
  @sheets.push(next)
  @at += 1
}

// Both examples that are opened below have these.
const fields: List<(Text, Quantity?)> = [
  ("Title", none), ("H3", total(3)), ("E2(0,1)", dimension(2, 0, 1)),
]

type Step = write | end_entry | undo_key | redo_key | undo_button | example | dialog

test "however typing and undoing are mixed, she gets only sheets that she has had" {
  set_time_limit(120s)
  var rng = random.new(each(0..6)), past = Past { sheets: [Example.hopf.sheet()] }
  tab = open_sheet(past.sheet())

  // The field that has typing that isn't kept yet, and its text.
  var typing: (Int, Text)? = none
  steps = Step.all[..] + [Step.write, Step.write, Step.undo_key, Step.redo_key]
  for _ in 0..50 {
    (step, field) = (steps[rng.below(steps.size)], rng.below(fields.size))
    if typing is some((at, text))
        and step is not :undo_key | :redo_key
        and not (step == :write and field == at) {
      past.change_to(with_text(past.sheet(), fields[at].1, text))
      typing = none
      if step == :end_entry { tab.press("enter") }
    }

    match step {
      :write => {
        tab.type(fields[field].0, "{rng.below(3)}")
        if rng.below(3) == 0 { tab.press("backspace") }
        typing = (field, tab.value(fields[field].0))
      }
      :end_entry => {}
      :undo_key => {
        tab.press(["ctrl+z", "meta+z"][rng.below(2)])
        if typing.take() is none and past.at > 0 { past.at -= 1 }
      }
      :redo_key => {
        tab.press(["ctrl+y", "meta+y", "ctrl+shift+z", "meta+shift+z"][rng.below(4)])
        if typing is none and past.at + 1 < past.sheets.size { past.at += 1 }
      }
      :undo_button => {
        tab.focus("New sheet")
        if past.at > 0 {
          tab.click("Undo")
          past.at -= 1
        }
      }
      :example => {
        example = [Example.hopf, Example.flags][rng.below(2)]
        choose_example(tab, example)
        past.change_to(example.sheet())
      }
      :dialog => {
        tab.click("New sheet")
        tab.type("Base", "1")
        press_all(tab, "ctrl+z ctrl+z ctrl+z {["ctrl+y", "meta+z"][rng.below(2)]}")
        tab.click("Cancel")
      }
    }

    expect (step, saved_sheet(tab)) == (step, past.sheet())
    for at, (name, place) in fields {
      wanted = if typing is some((typed_in, text)) and typed_in == at {
        text
      } else {
        text_in(past.sheet(), place)
      }

      expect (step, name, tab.value(name)) == (step, name, wanted)
    }
  }
}

test "after an undo key, typing replaces what the field holds" {
  set_time_limit(120s)
  tab = open_example(:hopf)
  tab.click("H3")
  press_all(tab, "{each("5 ctrl+z", "5 enter ctrl+z", "5 enter ctrl+z ctrl+y")} 7 enter")
  expect tab.value("H3") == "7"
}

test "a key for Redo leaves typing to go on" {
  set_time_limit(120s)
  tab = open_example(:hopf)
  tab.click("H3")
  press_all(tab, "5 enter ctrl+z 2 ctrl+y 7 enter")
  expect tab.value("H3") == "27"
}

test "the keys go on working when they remove the field that she's in" {
  set_time_limit(120s)
  tab = open_example(:hopf)
  enter(tab, "H1", "?")
  tab.click("Add a column")
  enter(tab, "E2(3,0)", "2")
  press_all(tab, "ctrl+z ctrl+z ctrl+z")
  expect saved_sheet(tab) == Example.hopf.sheet()
}

test "in New sheet, Ctrl+Z takes back only what's typed there, wherever the focus is" {
  set_time_limit(120s)
  tab = open_example(:hopf)
  enter(tab, "H3", "")
  before = saved_sheet(tab)
  tab.click("New sheet")
  tab.click("Base")
  press_all(tab, "7 ctrl+z ctrl+z 2")
  expect tab.value("Base") == "2"
  tab.click(css("dialog h2"))
  press_all(tab, "ctrl+z ctrl+z ctrl+z")
  tab.click("Cancel")
  expect saved_sheet(tab) == before and tab.value("H3") == "" and tab.is_disabled("Redo")
}
