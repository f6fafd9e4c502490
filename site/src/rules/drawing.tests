// Sheets of any size and any kind, drawn from a seed. Their entries agree, and Fibration is off,
// unless a function's name or comment says otherwise.
import random
import ./chain { explain }
import ./helpers { dimension, total }
import ./model { Tally, fates_of, tally }
import ./range { Range }
import ./shape { Quantity, Shape, Side }
import ./sheet { Sheet, range_in }
import ./solver { solve }
import ./typing { max_entry }

// Up to 4 by 3 and closed, with entries on any page that are mostly ranges. They lie round a
// sequence that's drawn page by page, and has no cell over `most`.
pub fn tiny_vague_sheet(seed: Int, most: Int) -> Sheet {
  var rng = random.new(seed), values = Tally()
  shape = Shape { columns: 2 + rng.below(3), rows: 2 + rng.below(2), first_page: rng.below(3) }
  for cell in shape.cells(shape.first_page) { values[:dimension(cell)] = rng.below(most + 1) }
  for page in shape.first_page..shape.last_page() {
    for cell in shape.cells(page) {
      values[:dimension(cell.on_page(page + 1))] = values[:dimension(cell)]
    }

    for cell in shape.cells(page).filter(it => shape.has_arrow_from(it)) {
      ends = [cell, cell.target()].map(end => Quantity.dimension(end.on_page(page + 1)))
      taken = rng.below(min(values[ends[0]], values[ends[1]]) + 1)
      values[:rank(cell)] = taken
      for end in ends { values[end] -= taken }
    }
  }

  for n in 0..shape.diagonal_count() {
    values[total(n)] = shape.diagonal(shape.last_page(), n).sum(cell => values[:dimension(cell)])
  }

  var sheet = Sheet { shape }, quantities = shape.quantities()
  rng.shuffle(edit quantities)
  for quantity in quantities[..rng.below(quantities.size)] {
    (value, slack) = (values[quantity], most / 2 + 1)
    (low, high) = (max(value - rng.below(slack), 0), value + rng.below(slack))
    kinds = [Range.exactly(value), Range { low, high }, Range { low }, Range { high }, Range {}]
    sheet.entries[quantity] = kinds[rng.below(kinds.size)]
  }

  sheet
}

// Up to 4 by 3 and closed, with all of its first page typed, which is also given as numbers. Three
// more entries are typed at random, so it may be a contradiction.
pub fn tiny_sheet_with_known_first_page(seed: Int) -> (Sheet, Tally) {
  var rng = random.new(seed)
  shape = Shape { columns: 2 + rng.below(3), rows: 2 + rng.below(2), first_page: rng.below(3) }
  var sheet = Sheet { shape }, first = Tally()
  for cell in shape.cells(shape.first_page) {
    held = rng.below(if shape.first_page == 2 { 4 } else { 2 })
    first[:dimension(cell)] = held
    sheet.entries[:dimension(cell)] = Range.exactly(held)
  }

  others = shape.quantities().filter(it => not first.has(it))
  for _ in 0..3 {
    chosen = if rng.below(2) == 0 {
      total(rng.below(shape.diagonal_count()))
    } else {
      others[rng.below(others.size)]
    }

    low = rng.below(2)
    sheet.entries[chosen] = Range { low, high: low + rng.below(2) }
  }

  (sheet, first)
}

// Up to 6 by 6 and closed, with numbers so small that they often leave no slack.
pub fn small_closed_sheet(seed: Int) -> Sheet { agreeing_sheet(seed, 2, 6, [1, 2]) }

// Up to `longest` each way, with one edge open, or both.
pub fn open_edged_sheet(seed: Int, longest: Side) -> Sheet {
  agreeing_sheet(
    seed,
    1,
    longest,
    [1, 2, 40],
    is_right_open: seed % 3 != 0,
    is_top_open: seed % 3 != 1,
  )
}

// Up to 12 by 12 and closed, with numbers up to the largest that can be typed.
pub fn large_closed_sheet(seed: Int) -> Sheet {
  agreeing_sheet(seed, [1, 6, 10, 12][seed % 4], 12, [1, 3, 40, 4000])
}

// Each entry is a range round its value in one drawn sequence. One of `scales` is the most classes
// that meet any fate in it.
fn agreeing_sheet(
  seed: Int,
  shortest: Side,
  longest: Side,
  scales: [Int],
  is_right_open: Bool = false,
  is_top_open: Bool = false,
) -> Sheet {
  var rng = random.new(seed)
  columns = shortest + rng.below(longest - shortest + 1)
  rows = shortest + rng.below(longest - shortest + 1)
  shape = Shape { columns, rows, first_page: rng.below(3), is_right_open, is_top_open }
  (fates, most, rarity) = (fates_of(shape), one_of(edit rng, scales), 1 + rng.below(5))
  counts = fates.map(_ => if rng.below(rarity) == 0 { 1 + rng.below(most) } else { 0 })
  described(edit rng, shape, tally(fates, counts), most)
}

// A fibration, with one sequence that agrees with it. Its edges may be open.
pub fn agreeing_fibration(seed: Int, longest: Side, most: Int) -> (Sheet, Tally) {
  var rng = random.new(seed)
  (columns, rows, first_page) = (1 + rng.below(longest), 1 + rng.below(longest), rng.below(3))
  (is_right_open, is_top_open) = (rng.below(3) == 0, rng.below(3) == 0)
  shape = Shape { columns, rows, first_page, is_right_open, is_top_open }
  base = List.filled_by(columns, p => if p == 0 { 1 } else { rng.below(most + 1) })
  fibre = List.filled_by(rows, q => if q == 0 { 1 } else { rng.below(most + 1) })

  // Arrows take their share of each cell first, and whatever's left survives.
  var left =
    Map.of(shape.cells(first_page), it => (Quantity.dimension(it), base[it.p] * fibre[it.q]))
  var counts = List<Int>()
  (fates, greed) = (fates_of(shape), rng.below(4))
  for fate in fates {
    cells = fate.adds_to.filter(it => left.has(it))
    room = cells.map(it => left[it]).min() else rng.below(2)
    count = if fate.counted_by is :rank(_) { min(rng.below(room * greed + 1), room) } else { room }
    for cell in cells { left[cell] -= count }
    counts.push(count)
  }

  values = tally(fates, counts)
  var sheet = described(edit rng, shape, values, most + 1)
  if rng.below(2) == 0 {
    // This is the classic exercise, which gives the base and asks for the fibre.
    sheet.entries.retain((it, _) => not left.has(it))
    for p, number in base {
      sheet.entries[dimension(first_page, p, 0)] = Range.exactly(number)
    }
  }

  (Sheet { ..sheet, is_fibration: true }, values)
}

// Up to 4 by 4, with no number over 3 in its base or its fibre. It may be a contradiction.
pub fn bounded_fibration(seed: Int) -> Sheet {
  drawn = agreeing_fibration(seed, 4, 2).0
  var sheet = if seed % 2 == 0 { drawn } else { scribbled(seed, drawn) }
  for cell in sheet.shape.cells(sheet.shape.first_page).filter(it => it.p == 0 or it.q == 0) {
    typed = range_in(sheet.entries, :dimension(cell))
    sheet.entries[:dimension(cell)] = Range {
      low: min(typed.low, 3),
      high: min(typed.high else 3, 3),
    }
  }

  sheet
}

// A fibration whose total space is nearly empty, so that each product feeds the next and the
// numbers run away. It's often a contradiction.
pub fn runaway_fibration(seed: Int, longest: Side) -> Sheet {
  var rng = random.new(seed)
  (columns, rows, first_page) =
    (3 + rng.below(longest - 2), 3 + rng.below(longest - 2), min(rng.below(5), 2))
  (is_right_open, is_top_open) = (rng.below(3) != 0, rng.below(3) != 0)
  shape = Shape { columns, rows, first_page, is_right_open, is_top_open }
  var sheet = Sheet { shape, is_fibration: true }
  is_base_given = rng.below(2) == 0
  for n in 1..(if is_base_given { columns } else { rows }) {
    low = one_of(edit rng, [0, 0, 2, 1000, max_entry, max_entry])
    given = if is_base_given { dimension(first_page, n, 0) } else { dimension(first_page, 0, n) }
    sheet.entries[given] =
      one_of(edit rng, [Range.exactly(low), Range.exactly(low), Range { low, high: max_entry }])
  }

  for n in 1..shape.diagonal_count() {
    if rng.below(8) == 0 { continue }
    sheet.entries[:total(n)] = Range { high: one_of(edit rng, [0, 0, 0, 0, 1, max_entry]) }
  }

  sheet
}

// Types some of a sequence's values, or ranges that reach less than `most` either side of them.
fn described(edit rng: random.Rng, shape: Shape, values: Tally, most: Int) -> Sheet {
  // Out of 16, how much of each part of the sheet is typed, and how much of that is vague.
  typed_share = List.filled_by(
    5,
    part => one_of(edit rng, if part < 2 { [0, 8, 14, 16, 16] } else { [0, 0, 1, 2, 8] }),
  )
  vague_share = one_of(edit rng, [0, 0, 4, 16])

  var sheet = Sheet { shape }, quantities = values.keys().filter(it => it is not :beyond(_))
  rng.shuffle(edit quantities)
  for quantity in quantities {
    value = values[quantity]
    if rng.below(16) >= typed_share[part_of(shape, quantity)] or value > max_entry { continue }
    low = max(value - rng.below(most), 0)
    high = min(value + rng.below(most), max_entry)
    vague = one_of(edit rng, [Range { low, high }, Range { low }, Range { high }, Range {}])
    sheet.entries[quantity] = if rng.below(16) < vague_share { vague } else { Range.exactly(value) }
  }

  sheet
}

// The first page and the totals come first, since they're often typed in full.
fn part_of(shape: Shape, quantity: Quantity) -> Int {
  match quantity {
    :dimension(cell) if cell.page == shape.first_page => 0
    :total(_) | :beyond(_) => 1
    :dimension(cell) => if cell.page == shape.last_page() { 2 } else { 3 }
    :rank(_) => 4
  }
}

// Types a number just outside its range, which makes the narrowest of contradictions. The entries
// are then shuffled, since their order decides which reason is found. It's none if nothing's
// limited.
pub fn overstepped(seed: Int, take sheet: Sheet) -> Sheet? {
  var rng = random.new(seed), slips = List<(Quantity, Range)>()
  solution = solve(sheet)
  for quantity in sheet.shape.quantities().filter(it => not sheet.entries.has(it)) {
    range = solution.range(quantity)
    if 0 < range.low <= max_entry { slips.push((quantity, Range { high: range.low - 1 })) }
    if range.high is some(high) and high < max_entry {
      slips.push((quantity, Range { low: high + 1 }))
    }
  }

  // Most reasons are short, so take the longest of several.
  (quantity, range) = try rng.sample(slips, min(slips.size, 20))
    .max_by(it => explain(solution.ledger, it.0).entries.size)
  sheet.entries[quantity] = range
  shuffled(edit rng, sheet)
}

// Retypes a few numbers at random, which may cause several contradictions at once, or none.
pub fn scribbled(seed: Int, take sheet: Sheet) -> Sheet {
  var rng = random.new(seed)
  quantities = sheet.shape.quantities()
  for _ in 0..1 + rng.below(4) {
    low = rng.below(4)
    high = low + rng.below(2)
    sheet.entries[one_of(edit rng, quantities)] =
      one_of(edit rng, [Range { low, high }, Range { low }, Range { high }])
  }

  shuffled(edit rng, sheet)
}

fn shuffled(edit rng: random.Rng, sheet: Sheet) -> Sheet {
  var order = sheet.entries.keys()
  rng.shuffle(edit order)
  Sheet { ..sheet, entries: Map.of(order, it => (it, sheet.entries[it])) }
}

fn one_of<T: Copy>(edit rng: random.Rng, choices: [T]) -> T { choices[rng.below(choices.size)] }
