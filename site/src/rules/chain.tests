import random
import ./drawing {
  agreeing_fibration, large_closed_sheet, open_edged_sheet, overstepped, runaway_fibration,
  scribbled, small_closed_sheet,
}
import ./examples { Example }
import ./helpers { dimension, rank, sheet_of, total }
import ./model { fates_of }
import ./shape { Shape }
import ./sheet { Sheet }
import ./solver { Solution, solve }
import ./verdict { judge }

test "the Hopf arrow acts because nothing survives in degree 1" {
  chain = explain(solve(Example.hopf.sheet()).ledger, rank(2, 0, 1))
  expect chain.entries == [dimension(2, 0, 1), total(1)]
  expect chain.links.filter_map(link => link.conclusion)
    == [(dimension(3, 0, 1), Range.exactly(0)), (rank(2, 0, 1), Range.exactly(1))]
}

test "an entry that's narrowed at one end is the reason for the other" {
  typed: List<(Quantity, Str)> = [(dimension(2, 0, 1), "3"), (rank(2, 0, 1), "1-5")]
  solution = solve(sheet_of(Shape { columns: 3, rows: 2 }, typed))
  expect solution.range(rank(2, 0, 1)) == Range { low: 1, high: 3 }
  expect explain(solution.ledger, rank(2, 0, 1)).entries == [dimension(2, 0, 1), rank(2, 0, 1)]
}

// The least and the most that these terms can add up to.
fn bounds(terms: [Term]) -> (Int, Int?) {
  is_limited = terms.all(term => term.range.high is not none)
  most = terms.sum(term => Int(term.range.high else 0))
  (terms.sum(term => Int(term.range.low)), if is_limited { most } else { none })
}

// Whether a product could hold with `target` anywhere in `tried`, and the rest as they're shown.
fn could_multiply(link: Link, target: Quantity?, tried: Range) -> Bool {
  // An open end is taken as a number so large that no product of two others comes near it.
  endless: i128 = 1 << 62
  ends = (link.left + link.right).map(term => {
    range = if term.quantity == target { tried } else { term.range }
    (i128(range.low), if range.high is some(high) { i128(high) } else { endless })
  })

  (least, most) = if ends is [_, a, b] { (a.0 * b.0, a.1 * b.1) } else { (1, 1) }
  least <= ends[0].1 and ends[0].0 <= most
}

fn follows_by_product(link: Link) -> Bool {
  (target, stated) = link.conclusion else return not could_multiply(link, none, Range {})
  (stated.low == 0 or not could_multiply(link, target, Range { high: stated.low - 1 }))
    and not (stated.high is some(high) and could_multiply(link, target, Range { low: high + 1 }))
}

// A product's terms are a cell of the first page, the foot of its column and the start of its row.
fn is_fibration_rule(sheet: Sheet, link: Link) -> Bool {
  page = sheet.shape.first_page
  [:dimension(cell)] = link.left.map(it => it.quantity) else return false
  factors = link.right.map(it => it.quantity)
  sheet.is_fibration
    and cell.page == page
    and (if link.rule is :corner(_) {
      cell.p == 0 and cell.q == 0 and factors.is_empty()
    } else {
      factors == [dimension(page, cell.p, 0), dimension(page, 0, cell.q)]
    })
}

// Redoes a link's arithmetic from just what the link shows.
fn follows(link: Link) -> Bool {
  if link.rule is not :sum(_) { return follows_by_product(link) }
  (target, stated) = link.conclusion else {
    (left, right) = (bounds(link.left), bounds(link.right))
    return (right.1 is some(most) and left.0 > most) or (left.1 is some(most) and right.0 > most)
  }

  is_on_left = link.left.any(term => term.quantity == target)
  (own_side, other_side) = if is_on_left {
    (link.left, link.right)
  } else {
    (link.right, link.left)
  }

  (whole, rest) = (bounds(other_side), bounds(own_side.filter(term => term.quantity != target)))
  own_side.count(term => term.quantity == target) == 1
    and (stated.low == 0 or (rest.1 is some(most) and stated.low <= whole.0 - most))
    and (if stated.high is some(high) {
      whole.1 is some(most) and high >= most - rest.0
    } else {
      true
    })
}

// What these links conclude about a quantity, along with its entry if that's cited.
fn cited_range(sheet: Sheet, quantity: Quantity, is_typed: Bool, links: [Link]) -> Range {
  var range = if is_typed { sheet.entries[quantity] } else { Range {} }
  for link in links {
    if link.conclusion is some((target, stated)) and target == quantity {
      range = range.within(stated)
    }
  }

  range
}

// Reads a chain as a sceptic would. `asked` is none for a contradiction.
fn expect_sound(sheet: Sheet, chain: Chain, asked: Quantity?) {
  fates = fates_of(sheet.shape)
  var typed = Set<Quantity>(), cited = Set<Int>()
  for at, link in chain.links {
    // An equation is true if each class adds as much to one side as to the other.
    (left, right) =
      (Set.of(link.left.map(it => it.quantity)), Set.of(link.right.map(it => it.quantity)))
    expect left.size == link.left.size and right.size == link.right.size
    if link.rule is :sum(_) {
      expect fates.all(
        fate => fate.adds_to.count(it => left.has(it)) == fate.adds_to.count(it => right.has(it))
      )
    } else {
      expect is_fibration_rule(sheet, link)
    }

    for term in link.left + link.right {
      expect term.links.all(number => 1 <= number <= at)
      earlier = term.links.map(number => chain.links[number - 1])
      expect earlier.all(it => it.conclusion?.0 == term.quantity)
      expect term.range == cited_range(sheet, term.quantity, term.is_typed, earlier)
      if term.is_typed { typed.add(term.quantity) }
      for number in term.links { cited.add(number) }
    }

    expect follows(link)
  }

  // Every step leads somewhere, and the entries that are listed are the ones that were used.
  for at, link in chain.links { expect cited.has(at + 1) or link.conclusion?.0 == asked }
  expect chain.entries.filter(it => it != asked or typed.has(it))
    == typed.map(it => it).sorted_by(it => it.order())
}

fn expect_explained(solution: Solution, quantity: Quantity) {
  (sheet, chain) = (solution.sheet, explain(solution.ledger, quantity))
  expect_sound(sheet, chain, quantity)
  expect cited_range(sheet, quantity, chain.entries.has(quantity), chain.links)
    == solution.range(quantity)
}

fn expect_refuted(solution: Solution) {
  chain = explain_clash(solution.ledger)
  expect_sound(solution.sheet, chain, none)
  expect chain.links.find_where(link => link.conclusion is none) == chain.links.size - 1
  expect chain.entries == solution.culprits()
  expect solution.rests_on_fibration() == chain.links.any(link => link.rule is not :sum(_))
}

// Checks the contradiction if there's one, and otherwise up to `most` of the quantities.
fn expect_chains_hold(sheet: Sheet, most: Int) {
  solution = solve(sheet)
  if solution.is_contradiction() { return expect_refuted(solution) }
  var rng = random.new(sheet.entries.size)
  quantities = sheet.shape.quantities()
  for quantity in rng.sample(quantities, min(most, quantities.size)) {
    expect_explained(solution, quantity)
  }
}

test "every chain adds up, and the entries that it cites are enough" {
  sheet = each(Example.all).sheet()
  expect_chains_hold(sheet, 1000)
  solution = solve(sheet)
  if solution.is_contradiction() { return }
  for quantity in sheet.shape.quantities() {
    cited = explain(solution.ledger, quantity).entries
    expect solve(sheet.keeping(cited)).range(quantity) == solution.range(quantity)
  }
}

test "every chain holds on small sheets, for typed fields too" {
  set_time_limit(120s)
  seed = each(0..400)
  sheet = small_closed_sheet(seed)
  expect_chains_hold(sheet, 1000)
  expect_chains_hold(scribbled(seed, sheet), 1000)
  expect_chains_hold(overstepped(seed, sheet) else return, 0)
}

test "chains hold on large sheets, with and without contradictions" {
  set_time_limit(120s)
  seed = each(0..40)
  sheet = large_closed_sheet(seed)
  expect_chains_hold(sheet, 60)
  expect_chains_hold(scribbled(seed, sheet), 60)
  expect_chains_hold(overstepped(seed, sheet) else return, 0)
}

test "chains hold across open edges" {
  set_time_limit(120s)
  seed = each(0..200)
  sheet = open_edged_sheet(seed, if seed < 12 { 12 } else { 5 })
  expect_chains_hold(sheet, 100)
  expect_chains_hold(overstepped(seed, sheet) else return, 0)
}

test "chains hold on fibrations, and a contradiction names just the entries that it uses" {
  set_time_limit(120s)
  seed = each(0..400)
  sheet = agreeing_fibration(seed, if seed < 12 { 12 } else { 5 }, [1, 3, 90, 9999][seed % 4]).0
  expect_chains_hold(sheet, 40)
  expect_chains_hold(scribbled(seed, sheet), 40)
  expect_chains_hold(overstepped(seed, sheet) else return, 0)
}

test "numbers that run away never make solving, judging or explaining fail" {
  set_time_limit(120s)
  var past_a_billion = 0
  for seed in 0..300 {
    sheet = runaway_fibration(seed, if seed % 10 == 0 { 12 } else { 7 })
    expect_chains_hold(sheet, 20)
    solution = solve(sheet)
    _ = judge(solution)
    if sheet.shape.quantities().any(it => solution.range(it).low >= 1_000_000_000) {
      past_a_billion += 1
    }
  }

  expect past_a_billion >= 15
}
