// A solved sheet, and what it promises. narrowing.stet finds its ranges, and blame.stet finds the
// entries that its contradiction names.
import ./blame { find_clash, without_unused_entries }
import ./ledger { Ledger }
import ./narrowing { deduce, go_back_and_forth }
import ./network { Network }
import ./range { Range }
import ./rule { product_holds }
import ./sequence { Values, is_first_cell, value }
import ./shape { Cell, Quantity }
import ./sheet { Sheet, range_in }
import ./witness { is_witness }

// If the entries contradict each other, the ledger's own sheet has just the ones that are to blame,
// and is a fibration only if that's to blame too.
pub type Solution { pub readonly sheet: Sheet, pub readonly ledger: Ledger }
  claim @ledger.sheet.is_part_of(@sheet)
  claim if @ledger.clash is none { identical(@ledger.sheet, @sheet) }
  // Unless a contradiction is reported, or may be missed, some sequence agrees with every entry.
  claim if @ledger.clash is none and @ledger.is_exact() {
    any values: Values { @sheet.allows(values) }
  }

pub fn Solution.is_contradiction(self) -> Bool {
  claim if result or @ledger.is_exact() {
    result == not (any values: Values { @sheet.allows(values) })
  }

  // No spectral sequence agrees with the entries that are blamed.
  claim if result {
    every values: Values { not @ledger.sheet.allows(values) }
  }

  @ledger.clash is not none
}

pub fn Solution.rests_on_fibration(self) -> Bool { @ledger.sheet.is_fibration }

// The entries that the page names. They can't all hold even with Fibration off, unless the page
// says that the contradiction rests on it.
pub fn Solution.culprits(self) -> List<Quantity> {
  claim every culprit in result { @sheet.entries.has(culprit) }
  claim if @is_contradiction() {
    (every values: Values {
      not @sheet.part(result, @rests_on_fibration()).allows(values)
    }) and (every values: Values { not @sheet.keeping(result).allows(values) })
  } else {
    result.is_empty()
  }

  if @is_contradiction() { @ledger.sheet.entries.keys().sorted_by(it => it.order()) } else { [] }
}

// What the page shows for a quantity. Nothing is deduced from entries that contradict each other.
pub fn Solution.range(self, quantity: Quantity) -> Range {
  claim every values: Values {
    if @sheet.allows(values) { result.has(value(values, quantity)) }
  }

  claim if @is_contradiction() { result == range_in(@sheet.entries, quantity) }

  // An entry is only ever narrowed.
  claim every number: Int {
    if result.has(number) { range_in(@sheet.entries, quantity).has(number) }
  }

  // A value is filled in only when it's forced.
  claim if result.only() is some(only) {
    every values: Values {
      if @sheet.allows(values) { value(values, quantity) == only }
    }
  }

  if @is_contradiction() { range_in(@sheet.entries, quantity) } else { @ledger.range(quantity) }
}

// On a fibration with no contradiction, a settled first page is exactly base times fibre.
pub proof fn settled_page_multiplies_out(solution: Solution, cell: Cell) {
  require solution.sheet.is_fibration and not solution.is_contradiction()
  require solution.ledger.is_exact() and is_first_cell(solution.sheet.shape, cell)
  claim solution.range(:dimension(Cell { ..cell, p: 0, q: 0 })).only() == 1
  claim solution.range(:dimension(cell)).only() is some(whole)
    and solution.range(:dimension(Cell { ..cell, q: 0 })).only() is some(base)
    and solution.range(:dimension(Cell { ..cell, p: 0 })).only() is some(fibre)
    and whole == base * fibre

  product_holds(solution.sheet, cell)
}

pub fn solve(sheet: Sheet) -> Solution {
  claim identical(result.sheet, sheet)

  var network = Network(sheet.shape)
  var ledger = examine(sheet, [], edit network)
  if ledger.clash is none {
    deduce(edit ledger, edit network)
    if ledger.is_exact() { confirm(sheet, network) }
  }

  Solution { sheet, ledger }
}

// Holds a new network to a sheet, or else refutes a part of it. The `granted` entries have to agree
// with each other, and may be in that part whether they're needed or not.
pub fn examine(sheet: Sheet, granted: [Quantity], edit network: Network) -> Ledger {
  claim result.sheet.is_part_of(sheet)
  claim if result.clash is none { identical(result.sheet, sheet) }

  // Sums go first, so that a contradiction rests on the switch only if it has to.
  untied = Sheet { ..sheet, is_fibration: false }
  if find_clash(untied, granted, edit network) is some(refuted) { return refuted }

  var ledger = Ledger(sheet)
  if sheet.is_fibration { go_back_and_forth(edit ledger, edit network) }
  if ledger.clash is none { ledger } else { without_unused_entries(ledger) }
}

pub fn confirm(sheet: Sheet, network: Network) {
  claim any values: Values { sheet.allows(values) }

  if not is_witness(sheet, network.values()) { panic("the flow isn't a spectral sequence") }
}
