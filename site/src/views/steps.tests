// The chains that explain a value or a contradiction.
import test_tabs { BrowserTab, css, open_tab }
import ../page_helpers { StillTabRow, enter, open_example, open_sheet, start_sheet, turn_to }
import ../rules/chain { explain, explain_clash }
import ../rules/drawing { large_closed_sheet, overstepped, small_closed_sheet }
import ../rules/shape { Shape }
import ../rules/solver { solve }
import ./tab_row { TabRow }

with test_tabs, TabRow = StillTabRow {}

test "a forced rank is explained step by step, back to its entries" {
  tab = open_tab("/")
  expect tab.texts(css(".summary .sr-only")) == ["d2(0,1) = 1", "d2(4,4) = 1"]
  expect tab.has_text(css(".summary"), "8 ranks are still open.")
  tab.click("d2(4,4)")
  expect tab.texts(css(".description")) == ["The rank of the arrow from (4,4) to (6,3) on page 2."]
  expect tab.texts(css(".conclusion .sr-only")) == ["E∞(4,4) = 0", "d2(4,4) = 1"]
  expect tab.texts(css(".reason")) == [
    "What survives on diagonal 8 adds up to its total.",
    "Cell (4,4) keeps whatever its arrows don't take.",
  ]
  expect tab.texts(css(".term small")) == ["= 0, typed", "= 1, typed", "= 0, step 1"]
  expect tab.texts(css(".why .chip .sr-only")) == ["E2(4,4) = 1", "H8 = 0"]
}

test "a step that counts several cells together shows its whole sum" {
  tab = open_example(:iwasawa)
  tab.click("E∞")
  tab.click("E∞(2,0)")

  // Diagonal 1 loses only one class, so with (3,0) it can take at most 2 of the 3 in (2,0).
  expect tab.texts(css(".why h2 .sr-only")) == ["E∞(2,0) is 1 to 3"]
  expect tab.texts(css(".conclusion .sr-only")) == ["E∞(2,0) ≤ 3", "E∞(2,0) ≥ 1"]
  expect tab.texts(css(".steps li:last-child .reason")) == [
    "Count cells (0,1), (1,0), (2,0), (3,0) and diagonal 1 together, even degrees against odd. Whatever passes between them cancels.",
  ]
  expect tab.texts(css(".steps li:last-child .equation > *")).join(" ")
    == "E 1 0,1 = 2, typed + E 1 1,0 = 3, typed + E 1 3,0 = 1, typed + E ∞ 2,0 = "
      + "E 1 2,0 = 3, typed + E 2 3,0 + rk d 1 0,0 + rk d 1 0,1 + H1 = 4, typed"
}

test "an entry that's narrowed at one end is among those that its answer rests on" {
  tab = start_sheet("1 0 5", "1 3", 2)
  enter(tab, "d2(0,1)", "1-9")
  expect tab.texts(css(".why h2 .sr-only")) == ["d2(0,1) is 1 to 3"]
  expect tab.texts(css(".why .chip .sr-only")) == ["E2(0,1) = 3", "d2(0,1) is 1 to 9"]
}

fn said(shape: Shape, quantity: Quantity, range: Range) -> Text {
  "{wording.name(shape, quantity)} {wording.relation(range)}"
}

// Each step is drawn with its reason and its conclusion. A term is left out only if it's 0, and is
// then counted.
fn expect_drawn(tab: BrowserTab, shape: Shape, chain: Chain) {
  expect tab.texts(css(".reason")) == chain.links.map(link => wording.reason_for(shape, link.rule))
  expect tab.texts(css(".conclusion .sr-only"))
    == chain.links.filter_map(link => link.conclusion).map(it => said(shape, it.0, it.1))

  terms = chain.links.flat_map(link => link.left + link.right)
  counted =
    tab.texts(css(".equation > small")).sum(text => text.cut(' ').0.to_int() else panic("no count"))
  expect tab.count(css(".term")) + counted == terms.size
  expect tab.texts(css(".term small")).filter(text => not text.starts_with("= 0,"))
    == terms.filter(it => not (it.range.is_unknown() or it.range.is_zero())).map(term => {
      origins = term.links.map(number => ", step {number}").join("")
      "{wording.relation(term.range)}{origins}{if term.is_typed { ", typed" } else { "" }}"
    })
}

test "each arrow that may act has a field, which shows its chain in full" {
  set_time_limit(120s)
  sheet = small_closed_sheet(each(0..8))
  (tab, shape, solution) = (open_sheet(sheet), sheet.shape, solve(sheet))
  for page in shape.first_page..shape.last_page() {
    turn_to(tab, shape, page)
    for rank in shape.ranks().filter(it => it is :rank(cell) and cell.page == page) {
      if solution.range(rank).is_zero() { continue }
      tab.click(wording.name(shape, rank))
      chain = explain(solution.ledger, rank)
      expect tab.texts(css(".why h2 .sr-only")) == [said(shape, rank, solution.range(rank))]
      expect_drawn(tab, shape, chain)
      if chain.links.is_empty() { continue }
      expect tab.texts(css(".why .chip .sr-only"))
        == chain.entries.map(it => said(shape, it, sheet.entries[it]))
    }
  }
}

test "a drawn contradiction shows each blamed entry as it was typed, and its chain in full" {
  set_time_limit(120s)
  seed = each(0..12)
  sheet = overstepped(
    seed,
    if seed < 4 { large_closed_sheet(seed) } else { small_closed_sheet(seed) },
  ) else return
  (tab, shape, solution) = (open_sheet(sheet), sheet.shape, solve(sheet))
  culprits = solution.culprits()
  expect tab.is_visible("These {culprits.size} entries contradict each other")
  expect tab.texts(css(".culprit-chip .sr-only"))
    == culprits.map(it => said(shape, it, sheet.entries[it]))
  expect_drawn(tab, shape, explain_clash(solution.ledger))
}
