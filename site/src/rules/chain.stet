// Picks out of a ledger just the steps that one conclusion rests on.
import ./law { sum_of }
import ./ledger { Ledger }
import ./range { Range }
import ./rule { Rule, product_holds }
import ./sequence { Values, is_product, is_sequence, value }
import ./shape { Quantity }
import ./sheet { Sheet }

// What a link takes as known about one term. It comes from an entry, or from the earlier links
// with these numbers, which count from 1.
pub data Term {
  quantity: Quantity,
  range: Range = Range {},
  is_typed: Bool = false,
  links: List<Int> = [],
}

// One deduction. The link that ends a contradiction has no conclusion.
pub data Link { conclusion: (Quantity, Range)?, rule: Rule, left: List<Term>, right: List<Term> }

// `entries` are the typed values that the answer rests on.
pub data Chain { entries: List<Quantity> = [], links: List<Link> = [] }

spec fn Term.is_true(self, sheet: Sheet) -> Bool {
  sheet.forces(@quantity, @range) and (not @is_typed or sheet.entries.has(@quantity))
}

spec fn Link.adds_up(self, sheet: Sheet) -> Bool {
  every values: Values {
    if is_sequence(sheet.shape, values) {
      @left.sum(term => value(values, term.quantity))
        == @right.sum(term => value(values, term.quantity))
    }
  }
}

// A product is shown only on a fibration, and holds in every one.
spec fn Link.multiplies_out(self, sheet: Sheet) -> Bool {
  sheet.is_fibration
    and @left.size == 1
    and @right.size == (if @rule is :corner(_) { 0 } else { 2 })
    and (every values: Values {
      if is_product(sheet.shape, values) {
        value(values, @left[0].quantity)
          == (if @rule is :corner(_) {
            1
          } else {
            value(values, @right[0].quantity) * value(values, @right[1].quantity)
          })
      }
    })
}

// A link's equation holds, and so do its ranges in each sequence that agrees with the entries.
spec fn Link.is_true(self, sheet: Sheet) -> Bool {
  (if @rule is :sum(_) { @adds_up(sheet) } else { @multiplies_out(sheet) })
    and (every term in @left { term.is_true(sheet) })
    and (every term in @right { term.is_true(sheet) })
    and (if @conclusion is some((quantity, range)) { sheet.forces(quantity, range) })
}

spec fn Chain.is_true(self, sheet: Sheet) -> Bool {
  (every link in @links { link.is_true(sheet) })
    and (every entry in @entries { sheet.entries.has(entry) })
}

type End = low | high

fn End.other(self) -> End {
  if self == :low { :high } else { :low }
}

// A range that says only what this end of `range` says.
fn End.of(self, range: Range) -> Range {
  if self == :low { Range { low: range.low } } else { Range { high: range.high } }
}

// Where a bound came from. The number is a position in the ledger's steps.
type Origin = typed | step(Int)
type Premise { quantity: Quantity, end: End, origin: Origin }

spec fn Premise.is_founded(self, ledger: Ledger) -> Bool {
  match @origin {
    :typed => ledger.sheet.entries.has(@quantity)
    :step(at) => 0 <= at < ledger.steps.size and ledger.steps[at].target == @quantity
  }
}

// A link whose premises are known, but haven't been numbered yet.
type Draft { at: Int, conclusion: (Quantity, Range)?, rule: Rule, premises: List<Premise> }

spec fn Draft.is_true(self, ledger: Ledger) -> Bool {
  @rule.applies_to(ledger.sheet)
    and (every premise in @premises { premise.is_founded(ledger) })
    and (if @conclusion is some((quantity, range)) {
      0 <= @at < ledger.steps.size
        and ledger.steps[@at].target == quantity
        and ledger.sheet.forces(quantity, range)
    })
}

pub fn explain(ledger: Ledger, quantity: Quantity) -> Chain {
  claim result.is_true(ledger.sheet)

  goals = End.all.filter_map(end => premise_for(ledger, quantity, end, ledger.steps.size))

  // An end that's still as it was typed rests on that entry, though no link may mention it.
  own: List<Quantity> = if goals.any(goal => goal.origin is :typed) { [quantity] } else { [] }
  numbered(ledger, drafts_behind(ledger, goals), own)
}

pub fn explain_clash(ledger: Ledger) -> Chain {
  claim result.is_true(ledger.sheet)

  rule = ledger.clash else return Chain {}
  (left, right) = ledger.weigh(rule)
  at = ledger.steps.size
  premises = premises_of(ledger, rule, if left.is_above(right) { :low } else { :high }, at)
  numbered(
    ledger,
    drafts_behind(ledger, premises) + [Draft { at, conclusion: none, rule, premises }],
    [],
  )
}

// Finds where one end of a range came from, as it stood before a step. It's none if that end
// limits nothing.
fn premise_for(ledger: Ledger, quantity: Quantity, end: End, before: Int) -> Premise? {
  claim if result is some(premise) { premise.quantity == quantity and premise.is_founded(ledger) }

  for at, step in reverse ledger.steps[..before] {
    if step.target != quantity { continue }
    bound = end.of(step.after())
    if bound.is_unknown() { return none }

    // A step that settles a value by itself is a better reason than two that each give half.
    if bound != end.of(step.before) or step.found.only() is not none {
      return Premise { quantity, end, origin: :step(at) }
    }
  }

  typed = try ledger.sheet.entries.get(quantity)
  if end.of(typed).is_unknown() { none } else { Premise { quantity, end, origin: :typed } }
}

// An equation is always weighed with one side at its least, and the other at its most.
fn premises_of(ledger: Ledger, rule: Rule, left_end: End, before: Int) -> List<Premise> {
  claim every premise in result { premise.is_founded(ledger) }

  sides = rule.sides()
  left = sides.left.filter_map(term => premise_for(ledger, term, left_end, before))
  right = sides.right.filter_map(term => premise_for(ledger, term, left_end.other(), before))

  // Zero times anything is zero, so the other factor needs no reason.
  if rule is :product(_) and right.first_where(it => says_zero(ledger, it)) is some(zero) {
    return left + [zero]
  }

  left + right
}

fn says_zero(ledger: Ledger, premise: Premise) -> Bool {
  range = match premise.origin {
    :typed => ledger.sheet.entries[premise.quantity]
    :step(at) => ledger.steps[at].found
  }

  range.is_zero()
}

// Works back through the ledger, keeping each step that a later one that's kept has asked for.
fn drafts_behind(ledger: Ledger, goals: [Premise]) -> List<Draft> {
  claim every draft in result { draft.is_true(ledger) }

  var wanted = Set.of(goals.map(goal => (goal.origin, goal.end))), drafts = List<Draft>()
  for at, step in reverse ledger.steps {
    asked = End.all.filter(end => wanted.has((Origin.step(at), end)))
    if asked.is_empty() { continue }

    is_on_left = step.rule.sides().left.has(step.target)
    var range = Range {}, premises = List<Premise>()
    for end in End.all {
      if end.of(step.found).is_unknown() or not (asked.has(end) or step.found.only() is not none) {
        continue
      }

      range = range.within(end.of(step.found))
      premises.append(
        premises_of(ledger, step.rule, if is_on_left { end.other() } else { end }, at)
      )
    }

    premises.retain(premise => premise.quantity != step.target)
    for premise in premises { wanted.add((premise.origin, premise.end)) }
    drafts.push(Draft { at, conclusion: (step.target, range), rule: step.rule, premises })
  }

  drafts.reversed()
}

fn numbered(ledger: Ledger, drafts: [Draft], take entries: List<Quantity>) -> Chain {
  proved require every draft in drafts { draft.is_true(ledger) }
  proved require every entry in entries { ledger.sheet.entries.has(entry) }
  claim result.is_true(ledger.sheet)

  var chain = Chain { entries }
  for draft in drafts {
    invariant chain.is_true(ledger.sheet)

    link = link_from(ledger, drafts, draft)
    for term in link.left + link.right {
      if term.is_typed and not chain.entries.has(term.quantity) {
        chain.entries.push(term.quantity)
      }
    }

    chain.links.push(link)
  }

  chain.entries.sort_by(quantity => quantity.order())
  chain
}

fn link_from(ledger: Ledger, drafts: [Draft], draft: Draft) -> Link {
  proved require draft.is_true(ledger) and (every it in drafts { it.is_true(ledger) })
  claim result.is_true(ledger.sheet)

  sides = draft.rule.sides()
  left = terms_in(ledger, drafts, draft, sides.left)
  right = terms_in(ledger, drafts, draft, sides.right)
  if draft.rule is :product(cell) {
    proof product_holds(ledger.sheet, cell)
  }

  // A whole reads best before its parts.
  is_backward = draft.rule is :sum(_) and left.size > right.size
  (whole, parts) = if is_backward { (right, left) } else { (left, right) }
  Link { conclusion: draft.conclusion, rule: draft.rule, left: whole, right: parts }
}

fn terms_in(ledger: Ledger, drafts: [Draft], draft: Draft, side: [Quantity]) -> List<Term> {
  proved require draft.is_true(ledger) and (every it in drafts { it.is_true(ledger) })
  claim result.size == side.size and (every at in 0..side.size { result[at].quantity == side[at] })
  claim every term in result { term.is_true(ledger.sheet) }
  claim every values: Values {
    result.sum(term => value(values, term.quantity)) == sum_of(values, side)
  }

  side.map(quantity => term_in(ledger, drafts, draft, quantity))
}

fn term_in(ledger: Ledger, drafts: [Draft], draft: Draft, quantity: Quantity) -> Term {
  proved require draft.is_true(ledger) and (every it in drafts { it.is_true(ledger) })
  claim result.quantity == quantity and result.is_true(ledger.sheet)

  var term = Term { quantity }
  for premise in draft.premises.filter(it => it.quantity == quantity) {
    match premise.origin {
      :typed => {
        term.is_typed = true
        term.range = term.range.within(ledger.sheet.entries[quantity])
      }
      :step(at) => {
        position = drafts.find_where(it => it.at == at) else panic("a premise was left out")
        if drafts[position].conclusion is some((_, range)) { term.range = term.range.within(range) }
        if not term.links.has(position + 1) { term.links.push(position + 1) }
      }
    }
  }

  term
}
