// The page at which a sequence degenerates. Like any other number, it's known as a range.
import ./blame { refute_by }
import ./editing { with_zeros }
import ./network { Network }
import ./range { Range }
import ./sequence {
  Values, final_page, held, is_arrow, is_cell, is_out_of_sight, is_quiet_from, quiet_page_is_final,
  rank_out,
}
import ./shape { Cell, Quantity, Shape }
import ./sheet { Sheet }
import ./solver { Solution }
import ./verdict { Verdict, judge }

// The heading of the findings, and the line under it.
pub data Outcome { verdict: Verdict, degenerates_at: Range? }

// In every sequence that agrees with the entries, some arrow acts on the page before this one, or
// later. Nothing comes before the first page.
spec fn is_no_sooner_than(sheet: Sheet, page: Int) -> Bool {
  page == sheet.shape.first_page
    or (every values: Values {
      if sheet.allows(values) { not is_quiet_from(sheet.shape, values, page - 1) }
    })
}

// From this page on, no arrow acts in any sequence that agrees with the entries, and there's none
// out of sight that could.
spec fn is_no_later_than(sheet: Sheet, page: Int) -> Bool {
  (every values: Values {
    if sheet.allows(values) { is_quiet_from(sheet.shape, values, page) }
  })
    and (every cell: Cell {
      if cell.page >= page { not is_out_of_sight(sheet.shape, cell) }
    })
}

pub fn conclude(solution: Solution) -> Outcome {
  spec sheet = solution.sheet
  claim result.verdict == judge(solution)
  claim (result.degenerates_at is none) == solution.is_contradiction()
  claim if result.degenerates_at is some(pages) {
    sheet.shape.first_page <= pages.low <= final_page(sheet.shape)
      and is_no_sooner_than(sheet, pages.low)
  }

  claim if result.degenerates_at is some(pages) {
    if pages.high is some(latest) {
      pages.low <= latest <= final_page(sheet.shape) and is_no_later_than(sheet, latest)
    } else {
      sheet.shape.is_right_open and sheet.shape.is_top_open
    }
  }

  verdict = judge(solution)
  if verdict is :contradiction { return Outcome { verdict, degenerates_at: none } }

  // The verdict has tried products too, which would take too long to do for every page.
  shape = solution.sheet.shape
  start = if verdict is :some_must_act(_, _) { shape.first_page + 1 } else { shape.first_page }
  soonest = page_after_last(shape, start, rank => solution.range(rank).low > 0)

  // On a page that has arrows, more of them lie out of sight beyond an open edge.
  latest = page_after_last(
    shape,
    soonest,
    rank => shape.has_open_edge() or not solution.range(rank).is_zero(),
  )

  narrowed = Sheet { shape, entries: solution.ledger.ranges }
  low = first_quiet_page(narrowed, soonest, latest)
  prove every values: Values {
    if sheet.allows(values) { is_quiet_from(shape, values, latest) }
  }

  proof if not (shape.is_right_open and shape.is_top_open) { none_is_out_of_sight(shape, latest) }
  is_endless = shape.is_right_open and shape.is_top_open
  Outcome { verdict, degenerates_at: Range { low, high: if is_endless { none } else { latest } } }
}

// Whoever reads a cell off the page that's named never gets a number that isn't E∞'s.
pub proof fn named_page_is_final(solution: Solution, values: Values, cell: Cell) {
  require solution.sheet.allows(values) and is_cell(solution.sheet.shape, cell)
  require conclude(solution).degenerates_at is some(pages) and pages.only() == cell.page

  spec shape = solution.sheet.shape
  claim held(shape, values, cell) == held(shape, values, Cell { ..cell, page: final_page(shape) })

  quiet_page_is_final(shape, values, cell)
}

// Beyond one open edge, arrows lie only on pages that have some in sight too.
proof fn none_is_out_of_sight(shape: Shape, page: Int) {
  require shape.first_page <= page and not (shape.is_right_open and shape.is_top_open)
  require every cell: Cell {
    if cell.page >= page and is_arrow(shape, cell) { not shape.has_open_edge() }
  }

  claim every cell: Cell {
    if cell.page >= page { not is_out_of_sight(shape, cell) }
  }

  prove not (shape.has_open_edge() and is_arrow(shape, Cell { page, p: 0, q: max(page - 1, 0) }))
  prove page > 0 or not (shape.has_open_edge() and is_arrow(shape, Cell { page: 1, p: 0, q: 0 }))
}

// The page after the last that has such an arrow, or `start` if that's later.
fn page_after_last(shape: Shape, start: Int, is_counted: fn(Quantity) -> Bool) -> Int {
  require shape.first_page <= start <= shape.last_page()
  claim start <= result <= shape.last_page()
  claim result == start
    or (any cell: Cell {
      cell.page == result - 1 and is_arrow(shape, cell) and is_counted(:rank(cell))
    })

  claim every cell: Cell {
    if cell.page >= result and is_arrow(shape, cell) { not is_counted(:rank(cell)) }
  }

  for page in reverse start..shape.last_page() {
    invariant every cell: Cell {
      if cell.page > page and is_arrow(shape, cell) { not is_counted(:rank(cell)) }
    }

    if shape.ranks_on(page).any(is_counted) { return page + 1 }
  }

  start
}

// Ranks that can each be 0 may not all be able to at once. So this holds them to 0, going back from
// `latest`, until the sheet stands in the way.
fn first_quiet_page(sheet: Sheet, soonest: Int, latest: Int) -> Int {
  require sheet.shape.first_page <= soonest <= latest <= sheet.shape.last_page()
  claim soonest <= result <= latest
  claim result == soonest or is_no_sooner_than(sheet, result)

  if soonest == latest { return soonest }
  var network = Network(sheet.shape), stopped = List<Quantity>()
  if network.hold_all(sheet.entries) is not none { panic("the ranges contradict each other") }
  for page in reverse soonest..latest {
    invariant are_arrows_from(sheet.shape, stopped, page)

    ranks = sheet.shape.ranks_on(page)
    stopped.extend(ranks)
    blocked = network.hold_all(Map.of(ranks, it => (it, Range.exactly(0)))) else continue
    ledger = refute_by(with_zeros(sheet, stopped), blocked.laws)
    prove every values: Values {
      if sheet.allows(values) and is_quiet_from(sheet.shape, values, page) {
        ledger.sheet.allows(values)
      }
    }

    return page + 1
  }

  soonest
}

spec fn are_arrows_from(shape: Shape, ranks: [Quantity], page: Int) -> Bool {
  every rank in ranks {
    rank is :rank(cell) and cell.page >= page and is_arrow(shape, cell)
  }
}
