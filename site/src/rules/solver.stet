// Narrows every unknown as far as it can go. Simple laws go first, since they make the easiest
// steps to read, and the network then finds whatever they missed.
import ./equation { Equation }
import ./law { Law, all_laws, turns }
import ./ledger { Ledger }
import ./network { Network }
import ./range { Range, max_count }
import ./rule { Rule }
import ./sequence { Values, value }
import ./shape { Quantity }
import ./sheet { Sheet, range_in }
import ./witness { is_witness }

// Simple laws can go on trading small gains for ever, so they get only this many rounds.
const max_sweeps = 6

// If the entries contradict each other, the ledger's own sheet has just the ones that are to blame.
pub type Solution { pub readonly sheet: Sheet, pub readonly ledger: Ledger }
  claim @ledger.sheet.shape == @sheet.shape
  claim every quantity, range in @ledger.sheet.entries { @sheet.entries.get(quantity) == range }
  claim if @ledger.clash is none { identical(@ledger.sheet, @sheet) }
  // Unless a contradiction is reported, some spectral sequence agrees with every entry.
  claim if @ledger.clash is none {
    any values: Values { @sheet.allows(values) }
  }

pub fn Solution.is_contradiction(self) -> Bool {
  claim result == not (any values: Values { @sheet.allows(values) })

  // No spectral sequence agrees with the entries that are blamed.
  claim if result {
    every values: Values { not @ledger.sheet.allows(values) }
  }

  @ledger.clash is not none
}

// The entries that the page names.
pub fn Solution.culprits(self) -> List<Quantity> {
  claim every culprit in result { @sheet.entries.has(culprit) }
  claim if @is_contradiction() {
    every values: Values { not @sheet.keeping(result).allows(values) }
  } else {
    result.is_empty()
  }

  if @is_contradiction() { @ledger.sheet.entries.keys().sorted_by(it => it.order()) } else { [] }
}

// What the page shows for a quantity. Nothing is deduced from entries that contradict each other.
pub fn Solution.range(self, quantity: Quantity) -> Range {
  claim every values: Values {
    if @sheet.allows(values) { result.has(value(values, quantity)) }
  }

  claim if @is_contradiction() { result == range_in(@sheet.entries, quantity) }

  // An entry is only ever narrowed.
  claim every number: Int {
    if result.has(number) { range_in(@sheet.entries, quantity).has(number) }
  }

  // A value is filled in only when it's forced.
  claim if result.only() is some(only) {
    every values: Values {
      if @sheet.allows(values) { value(values, quantity) == only }
    }
  }

  if @is_contradiction() { range_in(@sheet.entries, quantity) } else { @ledger.range(quantity) }
}

pub fn solve(sheet: Sheet) -> Solution {
  claim identical(result.sheet, sheet)

  var network = Network(sheet.shape)
  ledger = find_clash(sheet, [], edit network) else deduce(sheet, edit network)
  Solution { sheet, ledger }
}

// Holds a new network to every entry, or else refutes as few of them as will do. The `granted`
// entries, which have to agree with each other, are kept whether they're needed or not.
pub fn find_clash(sheet: Sheet, granted: [Quantity], edit network: Network) -> Ledger? {
  claim if result is some(ledger) {
    ledger.clash is not none
      and ledger.sheet.shape == sheet.shape
      and (every quantity, range in ledger.sheet.entries { sheet.entries.get(quantity) == range })
  } else {
    any values: Values { sheet.allows(values) }
  }

  for quantity, range in sheet.entries {
    if network.hold(quantity, range) is some(bottleneck) {
      suspects = sheet.keeping(granted + Equation(sheet.shape, bottleneck).terms())
      return refute(sheet.keeping(granted + needed_to_clash(suspects, Set.of(granted))))
    }
  }

  if not is_witness(sheet, network.values()) { panic("the flow isn't a spectral sequence") }
  none
}

fn deduce(sheet: Sheet, edit network: Network) -> Ledger {
  claim identical(result.sheet, sheet)

  shape = sheet.shape
  var ledger = Ledger(sheet)
  sweep(edit ledger, simple_arguments(sheet))
  sweep(edit ledger, simple_arguments(sheet) + [all_laws(shape)])
  tighten(edit ledger, edit network, shape.quantities().filter(it => not is_midway(sheet, it)))
  sweep(edit ledger, all_laws(shape).map(law => List.filled(1, law)))
  tighten(edit ledger, edit network, shape.quantities().filter(it => is_midway(sheet, it)))
  ledger
}

// An untyped dimension on a middle page follows from the rest, and says nothing new about them.
fn is_midway(sheet: Sheet, quantity: Quantity) -> Bool {
  quantity is :dimension(cell)
    and sheet.shape.first_page < cell.page < sheet.shape.last_page()
    and not sheet.entries.has(quantity)
}

// Each diagonal's total, and each cell's passage from one page that says something to the next.
fn simple_arguments(sheet: Sheet) -> List<List<Law>> {
  shape = sheet.shape
  var arguments = List<List<Law>>()

  // Empty cells go first, since "there's nothing there" is the plainest reason of all.
  for first in shape.cells(shape.first_page)
      .sorted_by(cell => not range_in(sheet.entries, :dimension(cell)).is_zero()) {
    var from = first
    for page in shape.first_page + 1..=shape.last_page() {
      if is_midway(sheet, :dimension(first.on_page(page))) { continue }
      arguments.push(turns(from, page))
      from = first.on_page(page)
    }
  }

  for n in 0..shape.diagonal_count() { arguments.push([:diagonal(n)]) }
  arguments
}

fn sweep(edit ledger: Ledger, arguments: [List<Law>]) {
  claim identical(ledger.sheet, old ledger.sheet)

  rules = arguments.map(laws => Rule.adding(ledger.sheet.shape, laws))
  for _ in 0..max_sweeps {
    steps_before = ledger.steps.size
    for rule in rules { ledger.apply(rule) }
    if ledger.steps.size == steps_before { return }
  }
}

// Tries each quantity at both ends of its range, and applies the bottleneck if it can't get there.
fn tighten(edit ledger: Ledger, edit network: Network, quantities: [Quantity]) {
  claim identical(ledger.sheet, old ledger.sheet)

  for quantity in quantities {
    range = ledger.range(quantity)
    if range.only() is not none { continue }
    for goal in [range.low, range.high else max_count] {
      if network.probe(quantity, goal) is some(laws) {
        ledger.apply(Rule.adding(ledger.sheet.shape, laws))
      }
    }
  }
}

// Thins out entries that contradict each other, until they'd agree without any one of them. The
// network holds all but one. If releasing another lets that one in, then both are needed.
fn needed_to_clash(suspects: Sheet, granted: Set<Quantity>) -> List<Quantity> {
  var network = Network(suspects.shape), held = List<Quantity>()
  for quantity in granted {
    if network.hold(quantity, suspects.entries[quantity]) is not none {
      panic("the granted entries contradict each other")
    }
  }

  for quantity, range in suspects.entries {
    if granted.has(quantity) { continue }
    held.push(quantity)
    if network.hold(quantity, range) is not none { break }
  }

  var left_out = held.pop() else panic("a contradiction needs an entry")
  var needed: List<Quantity> = [left_out]
  for quantity in held {
    network.release(quantity)
    if network.hold(left_out, suspects.entries[left_out]) is none {
      needed.push(quantity)
      left_out = quantity
    }
  }

  needed
}

fn refute(culprits: Sheet) -> Ledger {
  claim identical(result.sheet, culprits) and result.clash is not none

  var by_steps = Ledger(culprits)
  sweep(edit by_steps, simple_arguments(culprits))
  if by_steps.clash is not none { return by_steps }

  var at_once = Ledger(culprits), network = Network(culprits.shape)
  for quantity, range in culprits.entries {
    if network.hold(quantity, range) is some(laws) {
      at_once.apply(Rule.adding(culprits.shape, laws))
    }
  }

  if at_once.clash is none { panic("the bottleneck isn't a contradiction") }
  at_once
}
