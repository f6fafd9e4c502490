import ./drawing { large_closed_sheet, open_edged_sheet, tiny_vague_sheet }
import ./helpers { dimension, total }
import ./range { Range, max_count }
import ./shape { Shape }
import ./sheet { range_in }
import ./solver { solve }

// A plain model. If no arrow acts, a cell is the same on every page, and so has to fit all that's
// typed in it, while each diagonal has to fit its total.
fn holds_without_arrows(sheet: Sheet) -> Bool {
  shape = sheet.shape
  for n in 0..shape.diagonal_count() {
    is_endless =
      (shape.is_right_open and n >= shape.columns) or (shape.is_top_open and n >= shape.rows)
    var least = 0, most = if is_endless { max_count } else { 0 }
    for cell in shape.diagonal(shape.first_page, n) {
      var low = 0, high = max_count
      for page in shape.first_page..=shape.last_page() {
        typed = range_in(sheet.entries, dimension(page, cell.p, cell.q))
        low = max(low, typed.low)
        high = min(high, typed.high else high)
      }

      if low > high { return false }
      least += low
      most += high
    }

    wanted = range_in(sheet.entries, total(n))
    if most < wanted.low or least > (wanted.high else least) { return false }
  }

  sheet.entries.all((quantity, typed) => quantity is not :rank(_) or typed.low == 0)
}

fn checked_verdict(sheet: Sheet) -> Verdict {
  verdict = judge(solve(sheet))
  expect verdict is not :contradiction
  expect (verdict is :none_has_to_act) == holds_without_arrows(sheet)
  if verdict is :these_must_act(listed) { expect Set.of(listed).size == listed.size }
  if verdict is :some_must_act(named, rests_on_fibration) {
    expect not rests_on_fibration
    expect not holds_without_arrows(sheet.keeping(named))
    for spared in named {
      expect holds_without_arrows(sheet.keeping(named.filter(it => it != spared)))
    }
  }

  verdict
}

test "the verdict is the plain model's, and names no entry needlessly" {
  set_time_limit(120s)
  var times_named = 0
  for seed in 0..3000 {
    if checked_verdict(tiny_vague_sheet(seed, 3)) is :some_must_act(_, _) { times_named += 1 }
  }

  // Few sheets get this verdict, so make sure that enough of them were drawn.
  expect times_named >= 50
}

test "the verdict is the plain model's on larger sheets too" {
  set_time_limit(120s)
  var times_named = 0
  for seed in 0..40 {
    sheet = large_closed_sheet(seed)

    // A full sheet nearly always forces some particular arrow, and one diagonal seldom does.
    n = sheet.shape.diagonal_count() / 2
    one_diagonal = sheet.shape.diagonal(sheet.shape.first_page, n).map(it => Quantity.dimension(it))
    for tried in [sheet, sheet.keeping(one_diagonal + [total(n)])] {
      if checked_verdict(tried) is :some_must_act(_, _) { times_named += 1 }
    }
  }

  expect times_named >= 10
}

test "on the largest sheet, a total that's one short is named with its whole diagonal" {
  set_time_limit(120s)
  var sheet = Sheet { shape: Shape { columns: 12, rows: 12, first_page: 0 } }
  for cell in sheet.shape.cells(0) { sheet.entries[:dimension(cell)] = Range.exactly(800) }
  sheet.entries[total(11)] = Range.exactly(12 * 800 - 1)
  expect judge(solve(sheet))
    == :some_must_act(List.filled_by(12, p => dimension(0, p, 11 - p)) + [total(11)], false)
}

test "the verdict is the plain model's when arrows can cross an edge" {
  set_time_limit(120s)
  var times_named = 0
  for seed in 0..600 {
    if checked_verdict(open_edged_sheet(seed, 4)) is :some_must_act(_, _) { times_named += 1 }
  }

  expect times_named >= 20
}
