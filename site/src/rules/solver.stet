// Narrows every unknown as far as it can go. Simple laws go first, since they make the easiest
// steps to read, and the network then finds whatever they missed.
import ./chain { explain_clash }
import ./equation { Equation }
import ./law { Law, all_laws, turns }
import ./ledger { Ledger }
import ./network { Network }
import ./range { Range, max_count }
import ./rule { Rule, fibration_rules, product_holds }
import ./sequence { Values, is_first_cell, value }
import ./shape { Cell, Quantity }
import ./sheet { Sheet, range_in }
import ./witness { is_witness }

// Simple laws can go on trading small gains for ever, so they get only this many sweeps.
const max_sweeps = 6

// So can products and sums, taken in turn.
const max_rounds = 20

// If the entries contradict each other, the ledger's own sheet has just the ones that are to blame,
// and is a fibration only if that's to blame too.
pub type Solution { pub readonly sheet: Sheet, pub readonly ledger: Ledger }
  claim @ledger.sheet.is_part_of(@sheet)
  claim if @ledger.clash is none { identical(@ledger.sheet, @sheet) }
  // Unless a contradiction is reported, or may be missed, some sequence agrees with every entry.
  claim if @ledger.clash is none and @ledger.is_exact() {
    any values: Values { @sheet.allows(values) }
  }

pub fn Solution.is_contradiction(self) -> Bool {
  claim if result or @ledger.is_exact() {
    result == not (any values: Values { @sheet.allows(values) })
  }

  // No spectral sequence agrees with the entries that are blamed.
  claim if result {
    every values: Values { not @ledger.sheet.allows(values) }
  }

  @ledger.clash is not none
}

pub fn Solution.rests_on_fibration(self) -> Bool { @ledger.sheet.is_fibration }

// The entries that the page names. They can't all hold even with Fibration off, unless the page
// says that the contradiction rests on it.
pub fn Solution.culprits(self) -> List<Quantity> {
  claim every culprit in result { @sheet.entries.has(culprit) }
  claim if @is_contradiction() {
    (every values: Values {
      not @sheet.part(result, @rests_on_fibration()).allows(values)
    }) and (every values: Values { not @sheet.keeping(result).allows(values) })
  } else {
    result.is_empty()
  }

  if @is_contradiction() { @ledger.sheet.entries.keys().sorted_by(it => it.order()) } else { [] }
}

// What the page shows for a quantity. Nothing is deduced from entries that contradict each other.
pub fn Solution.range(self, quantity: Quantity) -> Range {
  claim every values: Values {
    if @sheet.allows(values) { result.has(value(values, quantity)) }
  }

  claim if @is_contradiction() { result == range_in(@sheet.entries, quantity) }

  // An entry is only ever narrowed.
  claim every number: Int {
    if result.has(number) { range_in(@sheet.entries, quantity).has(number) }
  }

  // A value is filled in only when it's forced.
  claim if result.only() is some(only) {
    every values: Values {
      if @sheet.allows(values) { value(values, quantity) == only }
    }
  }

  if @is_contradiction() { range_in(@sheet.entries, quantity) } else { @ledger.range(quantity) }
}

// On a fibration with no contradiction, a settled first page is exactly base times fibre.
pub proof fn settled_page_multiplies_out(solution: Solution, cell: Cell) {
  require solution.sheet.is_fibration and not solution.is_contradiction()
  require solution.ledger.is_exact() and is_first_cell(solution.sheet.shape, cell)
  claim solution.range(:dimension(Cell { ..cell, p: 0, q: 0 })).only() == 1
  claim solution.range(:dimension(cell)).only() is some(whole)
    and solution.range(:dimension(Cell { ..cell, q: 0 })).only() is some(base)
    and solution.range(:dimension(Cell { ..cell, p: 0 })).only() is some(fibre)
    and whole == base * fibre

  product_holds(solution.sheet, cell)
}

pub fn solve(sheet: Sheet) -> Solution {
  claim identical(result.sheet, sheet)

  var network = Network(sheet.shape)
  var ledger = examine(sheet, [], edit network)
  if ledger.clash is none {
    deduce(edit ledger, edit network)
    if ledger.is_exact() { confirm(sheet, network) }
  }

  Solution { sheet, ledger }
}

// Holds a new network to a sheet, or else refutes a part of it. The `granted` entries have to agree
// with each other, and may be in that part whether they're needed or not.
pub fn examine(sheet: Sheet, granted: [Quantity], edit network: Network) -> Ledger {
  claim result.sheet.is_part_of(sheet)
  claim if result.clash is none { identical(result.sheet, sheet) }

  // Sums go first, so that a contradiction rests on the switch only if it has to.
  untied = Sheet { ..sheet, is_fibration: false }
  if find_clash(untied, granted, edit network) is some(refuted) { return refuted }

  var ledger = Ledger(sheet)
  if sheet.is_fibration { go_back_and_forth(edit ledger, edit network) }
  if ledger.clash is none { ledger } else { without_unused_entries(ledger) }
}

pub fn confirm(sheet: Sheet, network: Network) {
  claim any values: Values { sheet.allows(values) }

  if not is_witness(sheet, network.values()) { panic("the flow isn't a spectral sequence") }
}

// Holds the network to every entry, or else refutes as few of them as will do.
fn find_clash(sheet: Sheet, granted: [Quantity], edit network: Network) -> Ledger? {
  claim if result is some(ledger) { ledger.clash is not none and ledger.sheet.is_part_of(sheet) }

  for quantity, range in sheet.entries {
    if network.hold(quantity, range) is some(bottleneck) {
      suspects = sheet.keeping(granted + Equation(sheet.shape, bottleneck).terms())
      return refute(sheet.keeping(granted + needed_to_clash(suspects, Set.of(granted))))
    }
  }

  none
}

// Narrows a fibration's first page by products and by sums in turn, and holds the network to it.
fn go_back_and_forth(edit ledger: Ledger, edit network: Network) {
  claim identical(ledger.sheet, old ledger.sheet)

  shape = copy ledger.sheet.shape
  first_page = shape.first_cells().map(cell => Quantity.dimension(cell))
  (products, sums) = (fibration_rules(shape), simple_arguments(ledger.sheet))
  for round in 0..max_rounds {
    steps_before = ledger.steps.size
    sweep(edit ledger, products)
    if ledger.clash is not none or (round > 0 and ledger.steps.size == steps_before) { return }

    bottleneck = hold_all(edit network, ledger, first_page)
    sweep(edit ledger, sums)
    if bottleneck is some(laws) { return ledger.apply(Rule.adding(shape, laws)) }
    tighten(edit ledger, edit network, first_page)
  }

  // The last round may have settled the page at numbers that don't multiply out.
  if ledger.is_exact() { sweep(edit ledger, products) }
}

fn hold_all(edit network: Network, ledger: Ledger, quantities: [Quantity]) -> List<Law>? {
  for quantity in quantities {
    if network.hold(quantity, ledger.range(quantity)) is some(laws) { return laws }
  }

  none
}

// Goes through a contradiction's chain again, starting from just the entries that it cites.
fn without_unused_entries(refuted: Ledger) -> Ledger {
  proved require refuted.clash is not none
  claim result.clash is not none and result.sheet.is_part_of(refuted.sheet)

  chain = explain_clash(refuted)
  if chain.entries.size == refuted.sheet.entries.size { return refuted }
  var again = Ledger(refuted.sheet.keeping(chain.entries))
  for link in chain.links { again.apply(link.rule) }
  if again.clash is none { panic("the chain isn't a contradiction") }
  without_unused_entries(again)
}

fn deduce(edit ledger: Ledger, edit network: Network) {
  claim identical(ledger.sheet, old ledger.sheet)

  sheet = copy ledger.sheet
  (shape, simple) = (sheet.shape, simple_arguments(sheet))
  sweep(edit ledger, simple)
  sweep(edit ledger, simple + [Rule.adding(shape, all_laws(shape))])
  tighten(edit ledger, edit network, shape.quantities().filter(it => not is_midway(sheet, it)))
  sweep(edit ledger, all_laws(shape).map(law => Rule.adding(shape, [law])))
  tighten(edit ledger, edit network, shape.quantities().filter(it => is_midway(sheet, it)))
}

// An untyped dimension on a middle page follows from the rest, and says nothing new about them.
fn is_midway(sheet: Sheet, quantity: Quantity) -> Bool {
  quantity is :dimension(cell)
    and sheet.shape.first_page < cell.page < sheet.shape.last_page()
    and not sheet.entries.has(quantity)
}

// Each diagonal's total, and each cell's passage from one page that says something to the next.
fn simple_arguments(sheet: Sheet) -> List<Rule> {
  shape = sheet.shape
  var arguments = List<List<Law>>()

  // Empty cells go first, since "there's nothing there" is the plainest reason of all.
  for first in shape.cells(shape.first_page)
      .sorted_by(cell => not range_in(sheet.entries, :dimension(cell)).is_zero()) {
    var from = first
    for page in shape.first_page + 1..=shape.last_page() {
      if is_midway(sheet, :dimension(first.on_page(page))) { continue }
      arguments.push(turns(from, page))
      from = first.on_page(page)
    }
  }

  for n in 0..shape.diagonal_count() { arguments.push([:diagonal(n)]) }
  arguments.map(laws => Rule.adding(shape, laws))
}

fn sweep(edit ledger: Ledger, rules: [Rule]) {
  claim identical(ledger.sheet, old ledger.sheet)

  for _ in 0..max_sweeps {
    steps_before = ledger.steps.size
    for rule in rules { ledger.apply(rule) }
    if ledger.steps.size == steps_before { return }
  }
}

// Tries each quantity at both ends of its range, and applies the bottleneck if it can't get there.
fn tighten(edit ledger: Ledger, edit network: Network, quantities: [Quantity]) {
  claim identical(ledger.sheet, old ledger.sheet)

  for quantity in quantities {
    range = ledger.range(quantity)
    if range.only() is not none { continue }
    for goal in [range.low, range.high else max_count] {
      if network.probe(quantity, goal) is some(laws) {
        ledger.apply(Rule.adding(ledger.sheet.shape, laws))
      }
    }
  }
}

// Thins out entries that contradict each other, until they'd agree without any one of them. The
// network holds all but one. If releasing another lets that one in, then both are needed.
fn needed_to_clash(suspects: Sheet, granted: Set<Quantity>) -> List<Quantity> {
  var network = Network(suspects.shape), held = List<Quantity>()
  for quantity in granted {
    if network.hold(quantity, suspects.entries[quantity]) is not none {
      panic("the granted entries contradict each other")
    }
  }

  for quantity, range in suspects.entries {
    if granted.has(quantity) { continue }
    held.push(quantity)
    if network.hold(quantity, range) is not none { break }
  }

  var left_out = held.pop() else panic("a contradiction needs an entry")
  var needed: List<Quantity> = [left_out]
  for quantity in held {
    network.release(quantity)
    if network.hold(left_out, suspects.entries[left_out]) is none {
      needed.push(quantity)
      left_out = quantity
    }
  }

  needed
}

fn refute(culprits: Sheet) -> Ledger {
  claim identical(result.sheet, culprits) and result.clash is not none

  var by_steps = Ledger(culprits)
  sweep(edit by_steps, simple_arguments(culprits))
  if by_steps.clash is not none { return by_steps }

  var at_once = Ledger(culprits), network = Network(culprits.shape)
  for quantity, range in culprits.entries {
    if network.hold(quantity, range) is some(laws) {
      at_once.apply(Rule.adding(culprits.shape, laws))
    }
  }

  if at_once.clash is none { panic("the bottleneck isn't a contradiction") }
  at_once
}
