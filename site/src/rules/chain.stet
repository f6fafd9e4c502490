// Picks out of a ledger just the steps that one conclusion rests on.
import ./equation { Equation }
import ./law { Law }
import ./ledger { Ledger, range_of_sum }
import ./range { Range }
import ./shape { Quantity }

// What a link takes as known about one term. It comes from an entry, or from the earlier links
// with these numbers, which count from 1.
pub data Term {
  quantity: Quantity,
  range: Range = Range {},
  is_typed: Bool = false,
  links: List<Int> = [],
}

// One deduction. The link that ends a contradiction has no conclusion.
pub data Link {
  conclusion: (Quantity, Range)?,
  laws: List<Law>,
  left: List<Term>,
  right: List<Term>,
}

// `entries` are the typed values that the answer rests on.
pub data Chain { entries: List<Quantity> = [], links: List<Link> = [] }

type End = low | high

fn End.other(self) -> End {
  if self == :low { :high } else { :low }
}

// A range that says only what this end of `range` says.
fn End.of(self, range: Range) -> Range {
  if self == :low { Range { low: range.low } } else { Range { high: range.high } }
}

// Where a bound came from. The number is a position in the ledger's steps.
type Origin = typed | step(Int)
type Premise { quantity: Quantity, end: End, origin: Origin }

// A link whose premises are known, but haven't been numbered yet.
type Draft {
  at: Int,
  conclusion: (Quantity, Range)?,
  equation: Frozen<Equation>,
  premises: List<Premise>,
}

pub fn explain(ledger: Ledger, quantity: Quantity) -> Chain {
  goals = End.all.filter_map(end => premise_for(ledger, quantity, end, ledger.steps.size))

  // An end that's still as it was typed rests on that entry, though no link may mention it.
  own: List<Quantity> = if goals.any(goal => goal.origin is :typed) { [quantity] } else { [] }
  numbered(ledger, drafts_behind(ledger, goals), own)
}

pub fn explain_clash(ledger: Ledger) -> Chain {
  equation = ledger.clash else return Chain {}
  sides = equation.sides
  is_left_larger =
    range_of_sum(ledger.ranges, sides.left).is_above(range_of_sum(ledger.ranges, sides.right))
  at = ledger.steps.size
  premises = premises_of(ledger, equation, if is_left_larger { :low } else { :high }, at)
  numbered(
    ledger,
    drafts_behind(ledger, premises) + [Draft { at, conclusion: none, equation, premises }],
    [],
  )
}

// Finds where one end of a range came from, as it stood before a step. An open end needs no reason.
fn premise_for(ledger: Ledger, quantity: Quantity, end: End, before: Int) -> Premise? {
  for at, step in reverse ledger.steps[..before] {
    if step.target != quantity { continue }
    bound = end.of(step.after())
    if bound.is_open() { return none }

    // A step that settles a value by itself is a better reason than two that each give half.
    if bound != end.of(step.before) or step.found.only() is not none {
      return Premise { quantity, end, origin: :step(at) }
    }
  }

  typed = try ledger.sheet.entries.get(quantity)
  if end.of(typed).is_open() { none } else { Premise { quantity, end, origin: :typed } }
}

// An equation is always weighed with one side at its least, and the other at its most.
fn premises_of(
  ledger: Ledger,
  equation: Frozen<Equation>,
  left_end: End,
  before: Int,
) -> List<Premise> {
  equation.sides.left.filter_map(term => premise_for(ledger, term, left_end, before))
    + equation.sides.right.filter_map(term => premise_for(ledger, term, left_end.other(), before))
}

// Works back through the ledger, keeping each step that a later one that's kept has asked for.
fn drafts_behind(ledger: Ledger, goals: [Premise]) -> List<Draft> {
  var wanted = Set.of(goals.map(goal => (goal.origin, goal.end))), drafts = List<Draft>()
  for at, step in reverse ledger.steps {
    asked = End.all.filter(end => wanted.has((Origin.step(at), end)))
    if asked.is_empty() { continue }

    is_on_left = step.equation.sides.left.has(step.target)
    var range = Range {}, premises = List<Premise>()
    for end in End.all {
      if end.of(step.found).is_open() or not (asked.has(end) or step.found.only() is not none) {
        continue
      }

      range = range.within(end.of(step.found))
      premises.append(
        premises_of(ledger, step.equation, if is_on_left { end.other() } else { end }, at)
      )
    }

    premises.retain(premise => premise.quantity != step.target)
    for premise in premises { wanted.add((premise.origin, premise.end)) }
    drafts.push(Draft { at, conclusion: (step.target, range), equation: step.equation, premises })
  }

  drafts.reversed()
}

fn numbered(ledger: Ledger, drafts: [Draft], take entries: List<Quantity>) -> Chain {
  var chain = Chain { entries }
  for draft in drafts {
    sides = draft.equation.sides
    left = sides.left.map(quantity => term_in(ledger, drafts, draft, quantity))
    right = sides.right.map(quantity => term_in(ledger, drafts, draft, quantity))
    for term in left + right {
      if term.is_typed and not chain.entries.has(term.quantity) {
        chain.entries.push(term.quantity)
      }
    }

    // A whole reads best before its parts.
    (short, long) = if left.size <= right.size { (left, right) } else { (right, left) }
    chain.links.push(Link {
      conclusion: draft.conclusion,
      laws: draft.equation.laws,
      left: short,
      right: long,
    })
  }

  chain.entries.sort_by(quantity => quantity.order())
  chain
}

fn term_in(ledger: Ledger, drafts: [Draft], draft: Draft, quantity: Quantity) -> Term {
  var term = Term { quantity }
  for premise in draft.premises.filter(it => it.quantity == quantity) {
    match premise.origin {
      :typed => {
        term.is_typed = true
        term.range = term.range.within(ledger.sheet.entries[quantity])
      }
      :step(at) => {
        position = drafts.find_where(it => it.at == at) else panic("a premise was left out")
        if drafts[position].conclusion is some((_, range)) { term.range = term.range.within(range) }
        if not term.links.has(position + 1) { term.links.push(position + 1) }
      }
    }
  }

  term
}
