// The page at which a sequence degenerates. Like any other number, it's known as a range.
import ./editing { with_zeros }
import ./ledger { Ledger }
import ./network { Network }
import ./range { Range }
import ./rule { Rule }
import ./shape { Quantity, Shape }
import ./sheet { Sheet }
import ./solver { Solution }
import ./verdict { Verdict, judge }

// The heading of the findings, and the line under it.
pub data Outcome { verdict: Verdict, degenerates_at: Range? }

pub fn conclude(solution: Solution) -> Outcome {
  verdict = judge(solution)
  if verdict is :contradiction { return Outcome { verdict, degenerates_at: none } }

  // The verdict has tried products too, which would take too long to do for every page.
  shape = solution.sheet.shape
  start = if verdict is :some_must_act(_, _) { shape.first_page + 1 } else { shape.first_page }
  soonest = page_after_last(shape, start, rank => solution.range(rank).low > 0)

  // On a page that has arrows, more of them lie out of sight beyond an open edge.
  latest = page_after_last(
    shape,
    soonest,
    rank => shape.has_open_edge() or not solution.range(rank).is_zero(),
  )

  low = first_quiet_page(Sheet { shape, entries: solution.ledger.ranges }, soonest, latest)
  is_endless = shape.is_right_open and shape.is_top_open
  Outcome { verdict, degenerates_at: Range { low, high: if is_endless { none } else { latest } } }
}

// The page after the last that has such an arrow, or `start` if that's later.
fn page_after_last(shape: Shape, start: Int, is_counted: fn(Quantity) -> Bool) -> Int {
  for page in reverse start..shape.last_page() {
    if shape.ranks_on(page).any(is_counted) { return page + 1 }
  }

  start
}

// Ranks that can each be 0 may not all be able to at once. So this holds them to 0, going back from
// `latest`, until the sheet stands in the way.
fn first_quiet_page(sheet: Sheet, soonest: Int, latest: Int) -> Int {
  if soonest == latest { return soonest }
  var network = Network(sheet.shape), stopped = List<Quantity>()
  for quantity, range in sheet.entries {
    if network.hold(quantity, range) is not none { panic("the ranges contradict each other") }
  }

  for page in reverse soonest..latest {
    for rank in sheet.shape.ranks_on(page) {
      stopped.push(rank)
      laws = network.hold(rank, Range.exactly(0)) else continue
      var ledger = Ledger(with_zeros(sheet, stopped))
      ledger.apply(Rule.adding(sheet.shape, laws))
      if ledger.clash is none { panic("the bottleneck isn't a contradiction") }
      return page + 1
    }
  }

  soonest
}
