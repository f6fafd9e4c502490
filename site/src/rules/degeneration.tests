import ./drawing {
  agreeing_fibration, large_closed_sheet, open_edged_sheet, runaway_fibration, scribbled,
  small_closed_sheet, tiny_vague_sheet,
}
import ./examples { Example }
import ./helpers { dimension, padded, rank, sheet_of, total }
import ./sheet { range_in }
import ./solver { solve }

fn pages_of(sheet: Sheet) -> Text { conclude(solve(sheet)).degenerates_at?.text() else "none" }

test "each example degenerates where it should" {
  (example, pages) = each(
    (Example.two_hopfs, "3–5"),
    (Example.hopf, "3"),
    (Example.flags, "3"),
    (Example.unknown_fibre, "5"),
    (Example.loop_space, "4"),
    (Example.projective_space, "3"),
    (Example.circle_bundle, "2–3"),
    (Example.iwasawa, "2–4"),
    (Example.impossible, "none"),
  )
  expect pages_of(example.sheet()) == pages
}

test "the page can be settled though no particular arrow has to act" {
  shape = Shape { columns: 4, rows: 2 }
  sheet = sheet_of(shape, [(dimension(2, 2, 0), "1"), (dimension(2, 1, 1), "1"), (total(2), "1")])
  expect conclude(solve(sheet)).verdict is :some_must_act(_, _)
  expect pages_of(sheet) == "3"
}

test "a late page counts if one of its arrows must act, whichever that is" {
  typed: List<(Quantity, Str)> = [
    (rank(2, 0, 1), "1"),
    (dimension(3, 3, 0), "1"),
    (dimension(3, 1, 2), "1"),
    (total(3), "1"),
  ]
  sheet = sheet_of(Shape { columns: 5, rows: 3 }, typed)
  expect conclude(solve(sheet)).verdict == :these_must_act([rank(2, 0, 1)])
  expect pages_of(sheet) == "4"
}

test "arrows may act beyond an open edge, though none in sight does" {
  (columns, rows, is_right_open, is_top_open, pages) = each(
    (3, 4, false, false, "2"),
    (3, 4, true, false, "2–5"),
    (3, 4, false, true, "2–3"),
    (3, 4, true, true, "≥2"),
    (3, 1, true, false, "2"),
    (2, 4, false, true, "2"),
    (1, 1, true, true, "≥2"),
  )
  shape = Shape { columns, rows, is_right_open, is_top_open }
  expect pages_of(with_zeros(Sheet { shape }, shape.ranks())) == pages
}

// A slow model, which types 0 on the late arrows and solves the sheet again.
fn can_be_quiet_from(sheet: Sheet, page: Int) -> Bool {
  late = sheet.shape.ranks().filter(it => it is :rank(cell) and cell.page >= page)
  late.all(it => range_in(sheet.entries, it).low == 0)
    and not solve(with_zeros(sheet, late)).is_contradiction()
}

// It's enough to try each arrow of the page at 1 or more.
fn can_act_on(sheet: Sheet, page: Int) -> Bool {
  sheet.shape.ranks().filter(it => it is :rank(cell) and cell.page == page).any(arrow => {
    var tried = copy sheet
    typed = range_in(sheet.entries, arrow)
    tried.entries[arrow] = Range { ..typed, low: max(typed.low, 1) }
    typed.high != 0 and not solve(tried).is_contradiction()
  })
}

fn by_trying(sheet: Sheet) -> Range? {
  if solve(sheet).is_contradiction() { return none }
  var low = Int(sheet.shape.first_page), high = sheet.shape.last_page()
  while not can_be_quiet_from(sheet, low) { low += 1 }
  while high > low and not can_act_on(sheet, high - 1) { high -= 1 }
  Range { low, high }
}

test "both ends are those that solving again for each page gives" {
  set_time_limit(120s)
  var times_unlisted = 0
  for seed in 0..900 {
    sheet = match seed % 6 {
      0 => small_closed_sheet(seed)
      1 => scribbled(seed, small_closed_sheet(seed))
      else => tiny_vague_sheet(seed, 3)
    }

    outcome = conclude(solve(sheet))
    expect outcome.degenerates_at == by_trying(sheet)
    if needs_unlisted_arrow(sheet, outcome) { times_unlisted += 1 }
  }

  // Make sure that enough were drawn on which the ranges alone wouldn't do.
  expect times_unlisted >= 10
}

fn needs_unlisted_arrow(sheet: Sheet, outcome: Outcome) -> Bool {
  page = outcome.degenerates_at?.low else return false
  listed = if outcome.verdict is :these_must_act(ranks) { ranks } else { [] }
  page > sheet.shape.first_page + 1
    and not listed.any(it => it is :rank(cell) and cell.page == page - 1)
}

test "the earliest page is right on large sheets too" {
  set_time_limit(120s)
  sheet = large_closed_sheet(each(0..24))
  page = conclude(solve(sheet)).degenerates_at?.low else panic("these entries agree")
  expect can_be_quiet_from(sheet, page)
  expect page == sheet.shape.first_page or not can_be_quiet_from(sheet, page - 1)
}

test "an open edge gives the pages that a larger closed grid of blank cells does" {
  set_time_limit(120s)
  sheet = open_edged_sheet(each(0..150), 3)
  larger = padded(sheet, 7)
  wanted = conclude(solve(larger)).degenerates_at else panic("these entries agree")

  // With both edges open, it can be as late as the larger grid lets it be.
  is_endless = sheet.shape.is_right_open and sheet.shape.is_top_open
  expect wanted.high == larger.shape.last_page() or not is_endless
  expect conclude(solve(sheet)).degenerates_at
    == Range { ..wanted, high: if is_endless { none } else { wanted.high } }
}

test "a fibration's range has the page of a drawn sequence, and goes with the heading" {
  set_time_limit(120s)
  seed = each(0..600)
  (sheet, values) = agreeing_fibration(seed, if seed < 10 { 12 } else { 5 }, [1, 2, 9999][seed % 3])
  first_page = sheet.shape.first_page
  acting = sheet.shape.ranks().filter(it => values[it] > 0)
  page = acting.map(it => it.order().1 + 1).max() else first_page

  solution = solve(sheet)
  outcome = conclude(solution)
  pages = outcome.degenerates_at else panic("these entries agree")
  expect pages.low <= page <= (pages.high else page)
  expect (pages.low == first_page) == (outcome.verdict is :none_has_to_act | :none_is_known)
  if solution.ledger.is_exact() and seed >= 10 {
    tried = by_trying(sheet) else panic("these entries agree")
    expect pages.low == tried.low and (sheet.shape.has_open_edge() or pages.high == tried.high)
  }
}

test "numbers that run away cause no panic" {
  set_time_limit(120s)
  seed = each(0..150)
  solution = solve(runaway_fibration(seed, if seed < 10 { 12 } else { 7 }))
  expect (conclude(solution).degenerates_at is none) == solution.is_contradiction()
}
