// The solver on fibrations. Sheets with the switch off are known to be solved exactly, so the slow
// models here may solve those.
import ./drawing { agreeing_fibration, bounded_fibration }
import ./helpers { dimension, rank, sheet_of, total }
import ./range { Range }
import ./shape { Quantity, Shape }
import ./sheet { Sheet, range_in }
import ./solver { solve }
import ./verdict { judge }

fn untied(sheet: Sheet) -> Sheet { Sheet { ..sheet, is_fibration: false } }

fn at(sheet: Sheet, p: Int, q: Int) -> Quantity { dimension(sheet.shape.first_page, p, q) }

test "every range holds in a sequence that agrees with the entries" {
  set_time_limit(120s)
  seed = each(0..600)
  (sheet, values) =
    agreeing_fibration(seed, if seed < 20 { 12 } else { 5 }, [1, 3, 90, 9999][seed % 4])
  solution = solve(sheet)
  expect not solution.is_contradiction()
  for quantity in sheet.shape.quantities() {
    range = solution.range(quantity)
    expect range.low <= values[quantity] <= (range.high else values[quantity])
  }

  if sheet.shape.ranks().all(it => values[it] == 0) {
    expect judge(solution) is :none_has_to_act | :none_is_known
  }
}

// Cuts an entry down to the least and the most of these numbers that it allows.
fn keep_only(edit sheet: Sheet, quantity: Quantity, is_possible: fn(Int) -> Bool) -> Bool {
  typed = range_in(sheet.entries, quantity)
  kept = List
    .filled_by(10, n => Int(n))
    .filter(n => typed.low <= n <= (typed.high else n) and is_possible(n))
  sheet.entries[quantity] = Range { low: kept.first() else return false, high: kept[kept.size - 1] }
  true
}

fn ends(sheet: Sheet, quantity: Quantity) -> (Int, Int) {
  range = range_in(sheet.entries, quantity)
  (range.low, range.high else 9)
}

// A slow model, which narrows the first page by products and by sums in turn until nothing changes.
// It gets the sums by typing each narrowed range into a sheet with the switch off.
fn narrowed_by_hand(fibration: Sheet) -> Sheet? {
  var sheet = untied(fibration)
  cells = fibration.shape.cells(fibration.shape.first_page)
  if not keep_only(edit sheet, at(fibration, 0, 0), n => n == 1) { return none }
  loop {
    before = copy sheet
    for cell in cells {
      (whole, base, fibre) =
        (at(before, cell.p, cell.q), at(before, cell.p, 0), at(before, 0, cell.q))
      (c, a, b) = (ends(before, whole), ends(before, base), ends(before, fibre))
      is_possible = keep_only(edit sheet, whole, n => a.0 * b.0 <= n <= a.1 * b.1)
        and keep_only(edit sheet, base, n => n * b.0 <= c.1 and n * b.1 >= c.0)
        and keep_only(edit sheet, fibre, n => n * a.0 <= c.1 and n * a.1 >= c.0)
      if not is_possible { return none }
    }

    solution = solve(sheet)
    if solution.is_contradiction() { return none }
    for cell in cells {
      sheet.entries[:dimension(cell)] = solution.range(:dimension(cell))
    }

    if sheet == before { return sheet }
  }
}

test "the ranges and the heading are those of going back and forth by hand" {
  set_time_limit(120s)
  var seen = Map<Text, Int>()
  for seed in 0..1500 {
    sheet = bounded_fibration(seed)
    solution = solve(sheet)
    by_hand = narrowed_by_hand(sheet) else {
      expect solution.is_contradiction()
      expect solution.rests_on_fibration() == not solve(untied(sheet)).is_contradiction()
      seen.get_or_insert("contradiction {solution.rests_on_fibration()}", 0) += 1
      continue
    }

    wanted = solve(by_hand)
    expect not solution.is_contradiction()
    expect sheet.shape.quantities().all(it => solution.range(it) == wanted.range(it))

    is_settled = sheet.shape.cells(sheet.shape.first_page)
      .all(it => wanted.range(:dimension(it)).only() is not none)
    match judge(solution) {
      :some_must_act(_, rests_on_fibration) => {
        expect narrowed_by_hand(without_arrows(sheet)) is none
        expect rests_on_fibration == not solve(untied(without_arrows(sheet))).is_contradiction()
        seen.get_or_insert("some must act {rests_on_fibration}", 0) += 1
      }
      :none_is_known =>
        expect not is_settled and narrowed_by_hand(without_arrows(sheet)) is not none
      verdict => expect verdict == judge(wanted) and (is_settled or verdict is :these_must_act(_))
    }
  }

  // Make sure that each kind was drawn, both resting on the switch and not.
  expect seen.size == 4 and seen.all((_, count) => count >= 10)
}

fn without_arrows(take sheet: Sheet) -> Sheet {
  for arrow in sheet.shape.ranks() { sheet.entries[arrow] = Range.exactly(0) }
  sheet
}

// Whether some base and fibre of numbers up to 3 agree with the entries, by trying each.
fn has_small_solution(sheet: Sheet) -> Bool {
  (columns, rows) = (sheet.shape.columns, sheet.shape.rows)
  for code in 0..Int(4).pow(columns + rows - 2) {
    digits = List.filled_by(columns + rows - 2, place => code / Int(4).pow(place) % 4)
    (base, fibre) = ([1] + digits[..columns - 1], [1] + digits[columns - 1..])
    var tried = untied(sheet)
    fits = sheet.shape.cells(sheet.shape.first_page).all(cell => {
      keep_only(edit tried, :dimension(cell), n => n == base[cell.p] * fibre[cell.q])
    })

    if fits and not solve(tried).is_contradiction() { return true }
  }

  false
}

test "no small base and fibre agree with the entries that are named" {
  set_time_limit(120s)
  sheet = bounded_fibration(each(0..400))
  if sheet.shape.columns + sheet.shape.rows > 6 { return }
  solution = solve(sheet)
  match judge(solution) {
    :contradiction => expect not has_small_solution(sheet.keeping(solution.culprits()))
    :some_must_act(named, _) => expect not has_small_solution(without_arrows(sheet.keeping(named)))
    :none_has_to_act => expect has_small_solution(without_arrows(sheet))
    else => {}
  }
}

// No fibration has these totals, but each round raises the fibre by just 1.
fn creeping(fibre: Str) -> Sheet {
  typed: List<(Quantity, Str)> = [
    (dimension(1, 1, 0), "1"),
    (dimension(1, 0, 1), fibre),
    (total(0), "1"),
    (total(1), "2"),
    (total(2), "0"),
  ]
  Sheet { ..sheet_of(Shape { columns: 2, rows: 2, first_page: 1 }, typed), is_fibration: true }
}

test "whichever round it stops on, a page that doesn't multiply out is never left settled" {
  most = each(0..60)
  solution = solve(creeping("<={most}"))

  // Each round takes 1 off both ends, so the 20th leaves one number of 39 and two of 40.
  expect solution.is_contradiction() or (most >= 40 and not solution.ledger.is_exact())
}

test "the largest products are settled, and their sums are exact though they pass a billion" {
  set_time_limit(120s)
  var sheet = Sheet { shape: Shape { columns: 12, rows: 12, first_page: 0 }, is_fibration: true }
  for n in 1..12 {
    sheet.entries[dimension(0, n, 0)] = Range.exactly(9999)
    sheet.entries[dimension(0, 0, n)] = Range.exactly(9999)
  }

  solution = solve(sheet)
  expect solution.range(total(12)) == Range { high: 11 * 9999 * 9999 }
  expect solution.range(rank(0, 11, 10)) == Range { high: 9999 * 9999 }
  expect judge(solution) == :none_has_to_act
}
