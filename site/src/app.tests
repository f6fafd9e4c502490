import test_tabs { BrowserTab, css, open_tab }
import ./page_helpers { StillTabRow, caveat, choose_example, degeneration_line, enter, lit_tab, open_example, open_sheet, page_names, saved_sheet, shown, start_sheet, summary, turn_to }
import ./rules/chain { Chain, explain, explain_clash }
import ./rules/drawing { large_sheet, overstepped, small_sheet }
import ./rules/examples { Example }
import ./rules/helpers { dimension }
import ./rules/range { Range }
import ./rules/shape { Quantity, Shape }
import ./rules/sheet { Sheet }
import ./rules/solver { solve }

with test_tabs, TabRow = StillTabRow {}

test "a forced rank is explained step by step, back to its entries" {
  tab = open_tab("/")
  expect tab.texts(css(".summary .sr-only")) == ["d2(0,1) = 1", "d2(4,4) = 1"]
  expect tab.has_text(css(".summary"), "8 ranks are still open.")
  tab.click("d2(4,4)")
  expect tab.texts(css(".description")) == ["The rank of the arrow from (4,4) to (6,3) on page 2."]
  expect tab.texts(css(".conclusion .sr-only")) == ["E∞(4,4) = 0", "d2(4,4) = 1"]
  expect tab.texts(css(".reason")) == [
    "What survives on diagonal 8 adds up to its total.",
    "Cell (4,4) keeps whatever its arrows don't take.",
  ]
  expect tab.texts(css(".term small")) == ["= 0, typed", "= 1, typed", "= 0, step 1"]
  expect tab.texts(css(".why .chip .sr-only")) == ["E2(4,4) = 1", "H8 = 0"]
}

test "a contradiction names its entries, holds up deduction, and can be erased" {
  tab = open_tab("/")

  // H2 = 0 would force this arrow from its other end too, and either reason could be named.
  tab.type("H2", "")
  tab.type("d2(0,1)", "0")
  tab.press("enter")
  expect tab.texts(css(".culprit-chip .sr-only")) == ["E2(0,1) = 1", "d2(0,1) = 0", "H1 = 0"]
  expect tab.count(css(".field.culprit")) == 3
  expect tab.is_visible("These two sides can't be equal.")
  expect tab.attribute("d2(4,4)", "placeholder") == "?"
  tab.click("Erase d2(0,1)")
  expect tab.count(css(".field.culprit")) == 0 and tab.is_visible("2 arrows must act")
}

test "an entry on the last page stays there when the grid grows" {
  tab = open_tab("/")
  tab.click("E∞")
  tab.type("E∞(0,3)", "1")
  tab.click("Add a row")
  tab.click("E∞")
  expect tab.value("E∞(0,3)") == "1"
}

test "random use never panics" {
  set_time_limit(120s)
  open_tab("/").run_random_steps(60)
}

test "some arrow must act for the Iwasawa manifold, though no particular one has to" {
  tab = open_example(:iwasawa)
  expect summary(tab)[0] == "Some arrow must act"
  expect tab.has_text(css(".summary"), "Your entries don't settle which.")
  expect tab.has_text(css(".summary"), "18 ranks are still open.")
  expect tab.count(css(".culprit, .culprit-chip, .contradiction")) == 0
  enter(tab, "d1(1,0)", "1")
  expect summary(tab) == ["1 arrow must act", "d1(1,0) = 1"]
}

test "a total that's less than its diagonal is named, with that diagonal's cells" {
  tab = start_sheet("1 3 3 1", "1 2 2 1", 1)
  expect summary(tab) == ["No arrow has to act"]
  enter(tab, "H1", "4-5")
  expect summary(tab) == ["No arrow has to act"]
  enter(tab, "H1", "<=4")
  expect summary(tab) == ["Some arrow must act", "E1(0,1) = 2", "E1(1,0) = 3", "H1 ≤ 4"]
}

test "a cell that has to die may do so on either page, until one is ruled out" {
  tab = start_sheet("", "", 2)
  enter(tab, "E2(0,2)", "1")
  enter(tab, "H2", "0")
  expect summary(tab) == ["Some arrow must act", "E2(0,2) = 1", "H2 = 0"]
  enter(tab, "d2(0,2)", "0")
  expect summary(tab) == ["1 arrow must act", "d3(0,2) = 1"]
}

test "a cell that shrinks needs an arrow, and pressing a named entry goes to it" {
  tab = start_sheet("", "", 2)
  enter(tab, "E2(0,2)", "1")
  tab.click("E∞")
  enter(tab, "E∞(0,2)", "0")
  expect summary(tab) == ["Some arrow must act", "E2(0,2) = 1", "E∞(0,2) = 0"]
  tab.click("E2(0,2) = 1")
  expect tab.name_of(css(".field.selected")) == "E2(0,2)"
}

test "a step that counts several cells together shows its whole sum" {
  tab = open_example(:iwasawa)
  tab.click("E∞")
  tab.click("E∞(2,0)")

  // Diagonal 1 loses only one class, so with (3,0) it can take at most 2 of the 3 in (2,0).
  expect tab.texts(css(".why h2 .sr-only")) == ["E∞(2,0) is 1 to 3"]
  expect tab.texts(css(".conclusion .sr-only")) == ["E∞(2,0) ≤ 3", "E∞(2,0) ≥ 1"]
  expect tab.texts(css(".steps li:last-child .reason")) == [
    "Count cells (0,1), (1,0), (2,0), (3,0) and diagonal 1 together, even degrees against odd. Whatever passes between them cancels.",
  ]
  expect tab.texts(css(".steps li:last-child .equation > *")).join(" ")
    == "E 1 0,1 = 2, typed + E 1 1,0 = 3, typed + E 1 3,0 = 1, typed + E ∞ 2,0 = "
      + "E 1 2,0 = 3, typed + E 2 3,0 + rk d 1 0,0 + rk d 1 0,1 + H1 = 4, typed"
}

test "an entry that's narrowed at one end is among those that its answer rests on" {
  tab = start_sheet("1 0 5", "1 3", 2)
  enter(tab, "d2(0,1)", "1-9")
  expect tab.texts(css(".why h2 .sr-only")) == ["d2(0,1) is 1 to 3"]
  expect tab.texts(css(".why .chip .sr-only")) == ["E2(0,1) = 3", "d2(0,1) is 1 to 9"]
}

fn said(shape: Shape, quantity: Quantity, range: Range) -> Text {
  "{wording.name(shape, quantity)} {wording.relation(range)}"
}

// Each step is drawn with its reason and its conclusion. A term is left out only if it's 0, and is
// then counted.
fn expect_drawn(tab: BrowserTab, shape: Shape, chain: Chain) {
  expect tab.texts(css(".reason")) == chain.links.map(link => wording.reason_for(shape, link.rule))
  expect tab.texts(css(".conclusion .sr-only"))
    == chain.links.filter_map(link => link.conclusion).map(it => said(shape, it.0, it.1))

  terms = chain.links.flat_map(link => link.left + link.right)
  counted =
    tab.texts(css(".equation > small")).sum(text => text.cut(' ').0.to_int() else panic("no count"))
  expect tab.count(css(".term")) + counted == terms.size
  expect tab.texts(css(".term small")).filter(text => not text.starts_with("= 0,"))
    == terms.filter(it => not (it.range.is_open() or it.range.is_zero())).map(term => {
      origins = term.links.map(number => ", step {number}").join("")
      "{wording.relation(term.range)}{origins}{if term.is_typed { ", typed" } else { "" }}"
    })
}

test "each arrow that may act has a field, which shows its chain in full" {
  set_time_limit(120s)
  sheet = small_sheet(each(0..8))
  (tab, shape, solution) = (open_sheet(sheet), sheet.shape, solve(sheet))
  for page in shape.first_page..shape.last_page() {
    turn_to(tab, shape, page)
    for rank in shape.ranks().filter(it => it is :rank(cell) and cell.page == page) {
      if solution.range(rank).is_zero() { continue }
      tab.click(wording.name(shape, rank))
      chain = explain(solution.ledger, rank)
      expect tab.texts(css(".why h2 .sr-only")) == [said(shape, rank, solution.range(rank))]
      expect_drawn(tab, shape, chain)
      if chain.links.is_empty() { continue }
      expect tab.texts(css(".why .chip .sr-only"))
        == chain.entries.map(it => said(shape, it, sheet.entries[it]))
    }
  }
}

test "a drawn contradiction shows each blamed entry as it was typed, and its chain in full" {
  set_time_limit(120s)
  seed = each(0..12)
  sheet =
    overstepped(seed, if seed < 4 { large_sheet(seed) } else { small_sheet(seed) }) else return
  (tab, shape, solution) = (open_sheet(sheet), sheet.shape, solve(sheet))
  culprits = solution.culprits()
  expect tab.is_visible("These {culprits.size} entries contradict each other")
  expect tab.texts(css(".culprit-chip .sr-only"))
    == culprits.map(it => said(shape, it, sheet.entries[it]))
  expect_drawn(tab, shape, explain_clash(solution.ledger))
}

test "a sequence that's cut off to fit is a contradiction, and the page says what it assumes" {
  // S¹ → S^∞ → CP^∞, as far as column 4. The arrow from (4,1) would leave the grid.
  tab = start_sheet("1 0 1 0 1", "1 1", 2)
  enter(tab, "H5", "0")
  expect tab.texts(css(".culprit-chip .sr-only")) == ["E2(0,1) = 1", "E2(4,0) = 1", "H5 = 0"]
  expect tab.is_visible("Everything outside the grid is 0.")
}

test "opening an edge lets a class die beyond it, and closing it drops the ranks that crossed" {
  tab = start_sheet("", "", 2)
  for _ in 0..2 { tab.click("Remove a column") }
  enter(tab, "E2(2,3)", "1")
  enter(tab, "H5", "0")
  expect tab.is_visible("These 2 entries contradict each other")
  tab.click("Goes on rightward")
  expect page_names(tab) == "E2 E3 E4 E∞"
  expect summary(tab) == ["Some arrow must act", "E2(2,3) = 1", "H5 = 0"]
  enter(tab, "d2(2,3)", "0")
  tab.click("E3")
  enter(tab, "d3(2,3)", "0")
  expect summary(tab) == ["1 arrow must act", "d4(2,3) = 1"]
  tab.click("Goes on rightward")
  expect tab.has_text(css(".toast"), "2 entries didn't fit.")
  expect tab.is_visible("These 2 entries contradict each other")
  tab.click("Undo")
  tab.reload()
  expect tab.is_checked("Goes on rightward") and summary(tab) == ["1 arrow must act", "d4(2,3) = 1"]
}

test "the grid, the key and the sums show which edges are open" {
  tab = open_example(:hopf)
  for (switch, edges, key, sums) in [
    (
      "Goes on rightward",
      (1, 0),
      "The right edge is open. Everything above the grid is 0.",
      "1 1 1 —",
    ),
    ("Goes on upward", (1, 1), "The top and right edges are open.", "1 1 — —"),
    (
      "Goes on rightward",
      (0, 1),
      "The top edge is open. Everything right of the grid is 0.",
      "1 1 — —",
    ),
    ("Goes on upward", (0, 0), "Everything outside the grid is 0.", "1 1 1 1"),
  ] {
    tab.click(switch)
    expect (tab.count(css(".open-edge.right")), tab.count(css(".open-edge.top"))) == edges
    expect tab.is_visible(key) and tab.texts(css(".sum")).join(" ") == sums
    expect tab.is_visible("Alternating sum") == (edges == (0, 0))
    expect tab.count(css(".euler")) == (if edges == (0, 0) { 3 } else { 0 })
  }
}

test "a total includes what survives beyond the edge, and its chain says so" {
  tab = open_example(:hopf)
  tab.click("Goes on upward")
  enter(tab, "H3", "5")
  tab.click("E∞")
  expect tab.texts(css(".sum")).join(" ") == "1 0 0 5" and shown(tab, "E∞(2,1)") == "0–1"
  enter(tab, "H3", "0")
  tab.click("E2")
  tab.click("d2(0,2)")
  expect tab.has_text(css(".description"), "It comes in over an open edge.")
  expect tab.texts(css(".conclusion .sr-only")) == ["E∞(2,1) = 0", "d2(0,2) = 1"]
  expect tab.texts(css(".reason"))[0]
    == "What survives on diagonal 3, in the grid and beyond its edge, adds up to its total."
  expect tab.texts(css(".steps li:first-child .equation > *")).join(" ")
    == "H3 = 0, typed = E ∞ 2,1 + H beyond 3"
}

// A fibration of 3 columns by 2 rows, with nothing typed.
fn small_fibration() -> BrowserTab {
  tab = open_sheet(Sheet { shape: Shape { columns: 3, rows: 2 } })
  tab.click("Fibration")
  tab
}

test "the Fibration switch fills in products, types none of them, and is saved and undone" {
  tab = small_fibration()
  expect shown(tab, "E2(0,0)") == "1" and tab.is_visible(caveat)
  for (name, text) in [("E2(1,0)", "0"), ("E2(2,0)", "2"), ("E2(0,1)", "3")] {
    enter(tab, name, text)
  }

  expect shown(tab, "E2(2,1)") == "6" and not tab.is_visible(caveat)
  tab.click("E2(2,1)")
  expect tab.texts(css(".reason"))
    == ["In a fibration, cell (2,1) is the base's (2,0) times the fibre's (0,1)."]
  expect tab.texts(css(".equation > *")).join(" ")
    == "E 2 2,1 = E 2 2,0 = 2, typed × E 2 0,1 = 3, typed"
  tab.click("Fibration")
  expect shown(tab, "E2(2,1)") == "?" and shown(tab, "E2(0,0)") == "?"
  tab.click("Undo")
  tab.reload()
  expect tab.is_checked("Fibration") and shown(tab, "E2(2,1)") == "6"
  expect saved_sheet(tab).entries.size == 3
}

test "a fibration's first page has its base and its fibre labelled" {
  set_time_limit(120s)
  tab = small_fibration()
  corner = tab.bounding_box("E2(0,0)")
  expect tab.bounding_box(css(".board text", text: "Base")).y > corner.y + corner.height
  expect tab.bounding_box(css(".board text", text: "Fibre")).x < corner.x
  expect tab.count(css(".square.factor")) == 4
  tab.click("E∞")
  expect tab.count(css(".factor-label, .square.factor")) == 0
}

test "a contradiction says that it rests on Fibration only if it does" {
  tab = small_fibration()
  enter(tab, "E2(0,0)", "2")
  expect tab.is_visible("This entry leads to a contradiction")
  expect tab.has_text(css(".contradiction"), "This rests on Fibration")
  expect tab.texts(css(".equation > *")).join(" ") == "E 2 0,0 = 2, typed = 1"
  enter(tab, "H0", "3")
  expect tab.texts(css(".culprit-chip .sr-only")) == ["E2(0,0) = 2", "H0 = 3"]
  expect not tab.has_text(css(".contradiction"), "Fibration")
}

test "that some arrow must act is said to rest on Fibration only if it does" {
  tab = start_sheet("", "", 2)
  tab.click("Fibration")
  for (name, text) in [("E2(1,0)", "1"), ("E2(0,2)", "1"), ("H3", "0")] { enter(tab, name, text) }
  expect summary(tab) == ["Some arrow must act", "E2(0,2) = 1", "E2(1,0) = 1", "H3 = 0"]
  expect tab.has_text(css(".summary"), "This rests on Fibration.")
  enter(tab, "H2", "0")
  expect summary(tab) == ["Some arrow must act", "E2(0,2) = 1", "H2 = 0"]
  expect not tab.has_text(css(".summary"), "Fibration")
}

test "on a fibration, only the blanks of the base and the fibre are filled" {
  tab = small_fibration()
  enter(tab, "E2(2,0)", "1")
  enter(tab, "E2(0,1)", "?")
  tab.click("Fill blanks with 0")
  expect tab.value("E2(1,0)") == "0" and saved_sheet(tab).entries.size == 3
}

// What's seen along the bottom row or up the left column of page 2, with no field picked.
fn reading(tab: BrowserTab, axis: Str, count: Int) -> Text {
  tab.focus("Title")
  List
    .filled_by(count, n => shown(tab, if axis == "base" { "E2({n},0)" } else { "E2(0,{n})" }))
    .join(" ")
}

test "the fibre of the path space of S³ is worked out, as far as the grid goes" {
  tab = start_sheet("1 0 0 1", "1 ? ? ? ? ? ? ...", 2, totals: "1 0 0 0 0 0 0 0 0 0")
  expect Sheet { ..saved_sheet(tab), title: Example.loop_space.title } == Example.loop_space.sheet()
  expect reading(tab, "fibre", 7) == "1 0 1 0 1 0 1" and not tab.is_visible(caveat)
  expect summary(tab) == ["3 arrows must act", "d3(0,2) = 1", "d3(0,4) = 1", "d3(0,6) = 1"]
  tab.click("E2(0,4)")
  expect tab.texts(css(".equation > *"))
    .join(" ")
    .contains("E 2 3,2 = E 2 3,0 = 1, typed × E 2 0,2 = 1, step")
  expect tab.texts(css(".conclusion .sr-only")).has("E2(3,2) = 1")
  expect not tab.is_visible("Alternating sum")
  tab.click("Goes on upward")
  expect tab.count(css(".contradiction")) == 1
  tab.click("Undo")
  tab.click("Fibration")
  expect reading(tab, "fibre", 7) == "1 0 ? ? ? ? ?"
  tab.reload()
  expect reading(tab, "fibre", 7) == "1 0 ? ? ? ? ?"
}

test "CP^∞ is worked out as a base, and an arrow runs off the right edge" {
  tab = start_sheet("1 ? ? ? ? ? ? ...", "1 1", 2, totals: "1 0 0 0 0 0 0 0")
  expect Sheet { ..saved_sheet(tab), title: Example.projective_space.title }
    == Example.projective_space.sheet()
  expect reading(tab, "base", 7) == "1 0 1 0 1 0 1"
  expect summary(tab)
    == ["4 arrows must act", "d2(0,1) = 1", "d2(2,1) = 1", "d2(4,1) = 1", "d2(6,1) = 1"]
  tab.click("d2(6,1)")
  expect tab.has_text(css(".description"), "It runs off an open edge.")
  tab.click("Remove a column")
  expect tab.texts(css(".toast")).any(it => it.contains("2 entries didn't fit."))
  expect reading(tab, "base", 6) == "1 0 1 0 1 0" and summary(tab)[0] == "3 arrows must act"
}

test "a fibre that doubles is worked out, and one that passes a billion is left open" {
  tab = start_sheet("1 0 2", "1 ? ? ? ? ...", 2, totals: "1 0 0 0 0 0 0")
  expect reading(tab, "fibre", 5) == "1 2 4 8 16" and shown(tab, "d2(0,5)") == "32"
  enter(tab, "E2(2,0)", "9999")
  expect reading(tab, "fibre", 4) == "1 9999 99980001 ≥1000000000"
  expect tab.count(css(".contradiction")) == 0 and tab.is_visible(caveat)
}

test "a fibre that isn't settled gets ranges, with a warning that they may be too wide" {
  tab = start_sheet("1 0 2 0 1", "1 ? ? ? ...", 2, totals: "1 0 0 0 0 0 0 0")
  expect reading(tab, "fibre", 4) == "1 2 3–4 4–9" and tab.is_visible(caveat)
  enter(tab, "E2(0,2)", "3")
  expect reading(tab, "fibre", 4) == "1 2 3 4–6"
}

test "a product that's typed narrows its fibre, or contradicts its base" {
  tab = start_sheet("1 0 2", "1 ?", 2)
  expect summary(tab) == ["No arrow is known to act"]
  enter(tab, "E2(2,1)", "3-7")
  expect reading(tab, "fibre", 2) == "1 2–3" and shown(tab, "E2(2,1)") == "4–6"
  enter(tab, "E2(2,1)", "4")
  expect reading(tab, "fibre", 2) == "1 2" and summary(tab) == ["No arrow has to act"]
  enter(tab, "E2(2,1)", "3")
  expect tab.texts(css(".culprit-chip .sr-only")) == ["E2(2,0) = 2", "E2(2,1) = 3"]
  expect tab.has_text(css(".contradiction"), "This rests on Fibration")
}

test "narrowing that would never end gives up, and warns that a contradiction may be missed" {
  tab = start_sheet("1 1", "1 ?", 1, totals: "1 2 0")
  expect shown(tab, "E1(0,1)") == "≥20" and tab.is_visible(caveat)
}

test "a new column of a fibration has one blank to fill" {
  tab = start_sheet("1 ? 1", "1 1", 2)
  tab.click("Add a column")
  var wanted = saved_sheet(tab)
  wanted.entries[dimension(2, 3, 0)] = Range.exactly(0)
  tab.click("Fill blanks with 0")
  expect saved_sheet(tab) == wanted
}

test "the Hopf fibration degenerates at E∞, which is given by its number and isn't marked" {
  tab = open_example(:hopf)
  expect degeneration_line(tab) == ["Degenerates at page 3"] and page_names(tab) == "E2 E∞"
  tab.click("Degenerates at page 3")
  expect lit_tab(tab) == ["E∞"]
}

test "the line opens the marked page by mouse or keyboard, and leaves nothing to undo" {
  tab = open_tab("/")
  enter(tab, "Title", "Mine")
  before = saved_sheet(tab)
  choose_example(tab, :flags)
  expect page_names(tab) == "E2 E3 = E∞ E∞"
  expect tab.name_of(css("[role=tab]:nth-child(2)")) == "E3 = E∞"
  match each("mouse", "enter", "space") {
    "mouse" => tab.click("Degenerates at page 3")
    key => tab.press_in("Degenerates at page 3", key)
  }

  expect lit_tab(tab) == ["E3 = E∞"] and saved_sheet(tab) == Example.flags.sheet()
  tab.click("Undo")
  expect saved_sheet(tab) == before
}

test "the line and the mark follow each change, and go during a contradiction" {
  tab = start_sheet("1 0 1", "1 1", 2, totals: "1 1 1 1")
  expect degeneration_line(tab) == ["Degenerates at page 2"] and page_names(tab) == "E2 = E∞ E∞"
  enter(tab, "H1", "0")
  expect tab.count(css(".contradiction")) == 1
  expect degeneration_line(tab).is_empty() and page_names(tab) == "E2 E∞"
  enter(tab, "H2", "0")
  expect degeneration_line(tab) == ["Degenerates at page 3"] and page_names(tab) == "E2 E∞"
  for _ in 0..2 { tab.click("Undo") }
  expect degeneration_line(tab) == ["Degenerates at page 2"] and page_names(tab) == "E2 = E∞ E∞"
  for _ in 0..2 { tab.click("Redo") }
  expect degeneration_line(tab) == ["Degenerates at page 3"] and page_names(tab) == "E2 E∞"
  for _ in 0..2 { tab.click("Undo") }
  tab.reload()
  expect degeneration_line(tab) == ["Degenerates at page 2"] and page_names(tab) == "E2 = E∞ E∞"
}

test "a sequence can degenerate at page 0 or page 1" {
  (first_page, totals, page, tabs) =
    each((0, "1 2 1", 0, "E0 = E∞ E1 E∞"), (1, "1 2 1", 1, "E1 = E∞ E∞"), (1, "1 1 0", 2, "E1 E∞"))
  tab = start_sheet("1 1", "1 1", first_page, totals: totals)
  expect degeneration_line(tab) == ["Degenerates at page {page}"] and page_names(tab) == tabs
}

test "a sequence with an open edge degenerates after its longest arrows, if one of them acts" {
  (example, page, tabs) =
    each((Example.loop_space, 4, "E2 E3 E∞"), (Example.projective_space, 3, "E2 E∞"))
  tab = open_example(example)
  expect degeneration_line(tab) == ["Degenerates at page {page}"] and page_names(tab) == tabs
}

test "until the page is forced, the line gives its limits, and there's nothing to press or mark" {
  tab = open_tab("/")
  expect degeneration_line(tab) == ["Degenerates somewhere from page 3 to page 5"]
  expect tab.count(css(".degeneration button, .final-mark")) == 0
  for name in ["d2(2,1)", "d2(2,4)"] { enter(tab, name, "0") }
  expect degeneration_line(tab) == ["Degenerates at page 5"]
  expect page_names(tab) == "E2 E3 E4 E5 = E∞ E∞"
}

test "what may happen beyond an open edge keeps the page from being named" {
  tab = open_example(:flags)
  tab.click("Goes on upward")
  expect degeneration_line(tab) == ["Degenerates somewhere from page 3 to page 7"]
  tab.click("Goes on rightward")
  expect degeneration_line(tab) == ["Degenerates no sooner than page 3, if at all"]
  expect tab.count(css(".degeneration button, .final-mark")) == 0
}
