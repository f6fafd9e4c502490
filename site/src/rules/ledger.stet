// The ranges that have been deduced from a sheet, and the steps that led to them.
import ./equation { Equation }
import ./law { sum_of }
import ./range { Range }
import ./sequence { Values, value }
import ./shape { Quantity }
import ./sheet { Ranges, Sheet, are_within, range_in }

// One equation narrowed `target` from `before`. By itself, the equation allowed `found`.
pub data Step { target: Quantity, before: Range, found: Range, equation: Frozen<Equation> }

pub fn Step.after(self) -> Range { @before.within(@found) }

// `clash` is an equation whose two sides can't meet.
pub type Ledger {
  pub readonly sheet: Sheet,
  pub readonly ranges: Ranges,
  pub readonly steps: List<Step> = [],
  pub readonly clash: Frozen<Equation>? = none,
}
  // No range rules out a spectral sequence that agrees with the entries.
  claim every values: Values {
    if @sheet.allows(values) { are_within(@ranges, values) and @clash is none }
  }
  // Each step is by an equation of this grid, and what it found is true.
  claim every step in @steps {
    step.equation.shape == @sheet.shape and @sheet.forces(step.target, step.found)
  }
  claim if @clash is some(equation) { equation.shape == @sheet.shape }
  // No range goes outside what was typed.
  claim every quantity, typed in @sheet.entries {
    every number: Int {
      if range_in(@ranges, quantity).has(number) { typed.has(number) }
    }
  }

pub fn Ledger.new(sheet: Sheet) -> Ledger {
  claim identical(result.sheet, sheet)

  Ledger { sheet, ranges: sheet.entries }
}

pub fn Ledger.range(self, quantity: Quantity) -> Range { range_in(@ranges, quantity) }

// Narrows each of an equation's terms by what's known of the others.
pub fn Ledger.apply(edit self, equation: Frozen<Equation>) {
  require equation.shape == @sheet.shape
  claim identical(@sheet, old @sheet)

  if @clash is not none { return }
  sides = equation.sides
  (left, right) = (range_of_sum(@ranges, sides.left), range_of_sum(@ranges, sides.right))
  if left.is_above(right) or right.is_above(left) {
    @clash = equation
    return
  }

  @share_out(right, sides.left, equation)
  @share_out(range_of_sum(@ranges, sides.left), sides.right, equation)
}

// Narrows terms that are known to add up to something in `whole`.
fn Ledger.share_out(edit self, whole: Range, terms: [Quantity], equation: Frozen<Equation>) {
  proved require equation.shape == @sheet.shape
  proved require every values: Values {
    if @sheet.allows(values) { whole.has(sum_of(values, terms)) }
  }

  claim identical(@sheet, old @sheet)

  for at, target in terms {
    before = @range(target)
    if before.only() is not none { continue }
    found = whole.minus(range_of_others(@ranges, terms, at))
    after = before.within(found)
    if after == before { continue }
    @ranges[target] = after
    @steps.push(Step { target, before, found, equation })
  }
}

fn range_of_others(ranges: Ranges, terms: [Quantity], at: Size) -> Range {
  require at < terms.size
  claim every values: Values {
    if are_within(ranges, values) { result.has(sum_of(values, terms) - value(values, terms[at])) }
  }

  range_of_sum(ranges, terms[..at]).plus(range_of_sum(ranges, terms[at + 1..]))
}

pub fn range_of_sum(ranges: Ranges, terms: [Quantity]) -> Range {
  claim every values: Values {
    if are_within(ranges, values) { result.has(sum_of(values, terms)) }
  }

  var sum = Range.exactly(0)
  for at, term in terms {
    invariant every values: Values {
      if are_within(ranges, values) { sum.has(sum_of(values, terms[..at])) }
    }

    sum = sum.plus(range_in(ranges, term))
  }

  sum
}
