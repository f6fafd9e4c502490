// Narrows every unknown as far as it can go. Simple laws go first, since they make the easiest
// steps to read, and the network then finds whatever they missed.
import ./law { Law, all_laws, turns }
import ./ledger { Ledger }
import ./network { Network }
import ./range { max_count }
import ./rule { Rule, fibration_rules }
import ./shape { Quantity }
import ./sheet { Sheet, range_in }

// Simple laws can go on trading small gains for ever, so they get only this many sweeps.
const max_sweeps = 6

// So can products and sums, taken in turn.
const max_rounds = 20

// The order of these passes decides which steps a chain shows, so the plainest reasons go first.
pub fn deduce(edit ledger: Ledger, edit network: Network) {
  claim identical(ledger.sheet, old ledger.sheet)

  sheet = copy ledger.sheet
  (shape, simple) = (sheet.shape, simple_arguments(sheet))

  // First comes what follows from one cell or one diagonal at a time.
  sweep(edit ledger, simple)

  // All the laws together give the alternating sum, which may give the simple ones more to do.
  sweep(edit ledger, simple + [Rule.adding(shape, all_laws(shape))])

  // The network then makes each range exact, apart from those of the middle pages.
  tighten(edit ledger, edit network, shape.quantities().filter(it => not is_midway(sheet, it)))

  // A middle page is best read off its neighbours, one turn at a time.
  sweep(edit ledger, all_laws(shape).map(law => Rule.adding(shape, [law])))

  // Last, the network makes the middle pages exact too.
  tighten(edit ledger, edit network, shape.quantities().filter(it => is_midway(sheet, it)))
}

// Narrows a fibration's first page by products and by sums in turn, and holds the network to it.
pub fn go_back_and_forth(edit ledger: Ledger, edit network: Network) {
  claim identical(ledger.sheet, old ledger.sheet)

  shape = copy ledger.sheet.shape
  first_page = shape.first_cells().map(cell => Quantity.dimension(cell))
  (products, sums) = (fibration_rules(shape), simple_arguments(ledger.sheet))
  for round in 0..max_rounds {
    steps_before = ledger.steps.size
    sweep(edit ledger, products)
    if ledger.clash is not none or (round > 0 and ledger.steps.size == steps_before) { return }

    blocked = network.hold_all(Map.of(first_page, it => (it, ledger.range(it))))
    sweep(edit ledger, sums)
    if blocked is some(it) { return ledger.apply(Rule.adding(shape, it.laws)) }
    tighten(edit ledger, edit network, first_page)
  }

  // The last round may have settled the page at numbers that don't multiply out.
  if ledger.is_exact() { sweep(edit ledger, products) }
}

// An untyped dimension on a middle page follows from the rest, and says nothing new about them.
fn is_midway(sheet: Sheet, quantity: Quantity) -> Bool {
  quantity is :dimension(cell)
    and sheet.shape.first_page < cell.page < sheet.shape.last_page()
    and not sheet.entries.has(quantity)
}

// Each diagonal's total, and each cell's passage from one page that says something to the next.
pub fn simple_arguments(sheet: Sheet) -> List<Rule> {
  shape = sheet.shape
  var arguments = List<List<Law>>()

  // Empty cells go first, since "there's nothing there" is the plainest reason of all.
  for first in shape.cells(shape.first_page)
      .sorted_by(cell => not range_in(sheet.entries, :dimension(cell)).is_zero()) {
    var from = first
    for page in shape.first_page + 1..=shape.last_page() {
      if is_midway(sheet, :dimension(first.on_page(page))) { continue }
      arguments.push(turns(from, page))
      from = first.on_page(page)
    }
  }

  for n in 0..shape.diagonal_count() { arguments.push([:diagonal(n)]) }
  arguments.map(laws => Rule.adding(shape, laws))
}

pub fn sweep(edit ledger: Ledger, rules: [Rule]) {
  claim identical(ledger.sheet, old ledger.sheet)

  for _ in 0..max_sweeps {
    steps_before = ledger.steps.size
    for rule in rules { ledger.apply(rule) }
    if ledger.steps.size == steps_before { return }
  }
}

// Tries each quantity at both ends of its range, and applies the bottleneck if it can't get there.
fn tighten(edit ledger: Ledger, edit network: Network, quantities: [Quantity]) {
  claim identical(ledger.sheet, old ledger.sheet)

  for quantity in quantities {
    range = ledger.range(quantity)
    if range.only() is not none { continue }
    for goal in [range.low, range.high else max_count] {
      if network.probe(quantity, goal) is some(laws) {
        ledger.apply(Rule.adding(ledger.sheet.shape, laws))
      }
    }
  }
}
