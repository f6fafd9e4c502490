// The ranges that have been deduced from a sheet, and the steps that led to them.
import ./law { sum_of }
import ./range { Range }
import ./rule { Rule, product_holds }
import ./sequence { Values, is_first_cell, value }
import ./shape { Cell, Quantity }
import ./sheet { Ranges, Sheet, are_within, range_in }

// One rule narrowed `target` from `before`. By itself, the rule allowed `found`.
pub data Step { target: Quantity, before: Range, found: Range, rule: Rule }

pub fn Step.after(self) -> Range { @before.within(@found) }

// `clash` is a rule whose two sides can't meet.
pub type Ledger {
  pub readonly sheet: Sheet,
  pub readonly ranges: Ranges,
  pub readonly steps: List<Step> = [],
  pub readonly clash: Rule? = none,
}
  // No range rules out a spectral sequence that agrees with the entries.
  claim every values: Values {
    if @sheet.allows(values) { are_within(@ranges, values) and @clash is none }
  }
  // Each step is by a rule of this sheet, and what it found is true.
  claim every step in @steps {
    step.rule.applies_to(@sheet) and @sheet.forces(step.target, step.found)
  }
  claim if @clash is some(rule) { rule.applies_to(@sheet) }
  // No range goes outside what was typed.
  claim every quantity, typed in @sheet.entries {
    every number: Int {
      if range_in(@ranges, quantity).has(number) { typed.has(number) }
    }
  }

pub fn Ledger.new(sheet: Sheet) -> Ledger {
  claim identical(result.sheet, sheet)

  Ledger { sheet, ranges: sheet.entries }
}

pub fn Ledger.range(self, quantity: Quantity) -> Range { range_in(@ranges, quantity) }

// Sums alone miss nothing. Products can, until the first page is settled.
pub fn Ledger.is_exact(self) -> Bool {
  claim result
    == (not @sheet.is_fibration
      or (every cell: Cell {
        if is_first_cell(@sheet.shape, cell) { @range(:dimension(cell)).only() is not none }
      }))

  if not @sheet.is_fibration { return true }
  @sheet.shape.first_cells().all(cell => @range(:dimension(cell)).only() is not none)
}

// Narrows each of a rule's terms by what's known of the others.
pub fn Ledger.apply(edit self, rule: Rule) {
  require rule.applies_to(@sheet)
  claim identical(@sheet, old @sheet)

  @check(rule)
  if @clash is not none { return }
  match rule {
    :sum(equation) => {
      sides = equation.sides
      @share_out(range_of_sum(@ranges, sides.right), sides.left, rule)
      @share_out(range_of_sum(@ranges, sides.left), sides.right, rule)
    }
    :corner(cell) => @narrow(:dimension(cell), Range.exactly(1), rule)
    :product(cell) => {
      @narrow(:dimension(cell), @base_times_fibre(cell).capped(), rule)
      @divide(cell, cell.in_base(), cell.in_fibre())
      @divide(cell, cell.in_fibre(), cell.in_base())
    }
  }
}

fn Ledger.check(edit self, rule: Rule) {
  proved require rule.applies_to(@sheet)
  claim identical(@sheet, old @sheet)

  if @clash is not none { return }
  (left, right) = @weigh(rule)
  if left.is_above(right) or right.is_above(left) { @clash = rule }
}

// What each side of a rule can come to.
pub fn Ledger.weigh(self, rule: Rule) -> (Range, Range) {
  proved require rule.applies_to(@sheet)
  claim every values: Values {
    if @sheet.allows(values) {
      not (result.0.is_above(result.1) or result.1.is_above(result.0))
    }
  }

  match rule {
    :sum(equation) =>
      (range_of_sum(@ranges, equation.sides.left), range_of_sum(@ranges, equation.sides.right))
    :corner(cell) => (@range(:dimension(cell)), Range.exactly(1))
    :product(cell) => (@range(:dimension(cell)), @base_times_fibre(cell))
  }
}

fn Ledger.narrow(edit self, target: Quantity, found: Range, rule: Rule) {
  proved require rule.applies_to(@sheet) and @sheet.forces(target, found)
  claim identical(@sheet, old @sheet)

  before = @range(target)
  after = before.within(found)
  if after == before { return }
  @ranges[target] = after
  @steps.push(Step { target, before, found, rule })
}

// Narrows terms that are known to add up to something in `whole`.
fn Ledger.share_out(edit self, whole: Range, terms: [Quantity], rule: Rule) {
  proved require rule.applies_to(@sheet)
  proved require every values: Values {
    if @sheet.allows(values) { whole.has(sum_of(values, terms)) }
  }

  claim identical(@sheet, old @sheet)

  for at, target in terms {
    if @range(target).only() is not none { continue }
    @narrow(target, whole.minus(range_of_others(@ranges, terms, at)), rule)
  }
}

// Narrows one factor of a cell by the other. If no whole number is left for it, that's a clash.
fn Ledger.divide(edit self, cell: Cell, factor: Cell, other: Cell) {
  proved require Rule.product(cell).applies_to(@sheet)
  proved require (factor, other) == (cell.in_base(), cell.in_fibre())
    or (factor, other) == (cell.in_fibre(), cell.in_base())
  claim identical(@sheet, old @sheet)

  if @clash is not none { return }
  proof product_holds(@sheet, cell)
  found = @range(:dimension(cell)).divided_by(@range(:dimension(other)))
  @narrow(:dimension(factor), found.capped(), :product(cell))
  @check(:product(cell))
}

fn Ledger.base_times_fibre(self, cell: Cell) -> Range {
  proved require Rule.product(cell).applies_to(@sheet)
  claim @sheet.forces(:dimension(cell), result)

  proof product_holds(@sheet, cell)
  @range(:dimension(cell.in_base())).times(@range(:dimension(cell.in_fibre())))
}

fn range_of_others(ranges: Ranges, terms: [Quantity], at: Size) -> Range {
  require at < terms.size
  claim every values: Values {
    if are_within(ranges, values) { result.has(sum_of(values, terms) - value(values, terms[at])) }
  }

  range_of_sum(ranges, terms[..at]).plus(range_of_sum(ranges, terms[at + 1..]))
}

fn range_of_sum(ranges: Ranges, terms: [Quantity]) -> Range {
  claim every values: Values {
    if are_within(ranges, values) { result.has(sum_of(values, terms)) }
  }

  var sum = Range.exactly(0)
  for at, term in terms {
    invariant every values: Values {
      if are_within(ranges, values) { sum.has(sum_of(values, terms[..at])) }
    }

    sum = sum.plus(range_in(ranges, term))
  }

  sum
}
