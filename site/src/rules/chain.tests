import ./examples { Example }
import ./helpers { dimension, rank, total }
import ./solver { solve }

test "the Hopf arrow acts because nothing survives in degree 1" {
  chain = explain(solve(Example.hopf.sheet()).ledger, rank(2, 0, 1))
  expect chain.entries == [dimension(2, 0, 1), total(1)]
  expect chain.links.filter_map(link => link.conclusion)
    == [(dimension(3, 0, 1), Range.exactly(0)), (rank(2, 0, 1), Range.exactly(1))]
}

fn sum_without(terms: [Term], left_out: Quantity?) -> Range {
  var sum = Range.exactly(0)
  for term in terms.filter(it => it.quantity != left_out) { sum = sum.plus(term.range) }
  sum
}

// Redoes a link's arithmetic from just what the link shows.
fn follows(link: Link) -> Bool {
  target = link.conclusion.map(it => it.0)
  (left, right) = (sum_without(link.left, target), sum_without(link.right, target))
  (_, stated) = link.conclusion else return left.is_above(right) or right.is_above(left)
  found = if link.left.any(term => term.quantity == target) {
    right.minus(left)
  } else {
    left.minus(right)
  }

  found.within(stated) == found
}

fn is_sound(chain: Chain) -> Bool {
  for at, link in chain.links {
    if not follows(link) or (link.left + link.right).any(term => term.links.any(n => n > at)) {
      return false
    }
  }

  true
}

test "every chain adds up, and the entries that it cites are enough" {
  sheet = each(Example.all).sheet()
  solution = solve(sheet)
  if solution.is_contradiction() {
    chain = explain_clash(solution.ledger)
    expect is_sound(chain) and chain.entries == solution.culprits()
    return
  }

  for quantity in sheet.shape.quantities().filter(it => not sheet.entries.has(it)) {
    chain = explain(solution.ledger, quantity)
    expect is_sound(chain)
    var reached = Range {}
    for link in chain.links {
      if link.conclusion is some((target, range)) and target == quantity {
        reached = reached.within(range)
      }
    }

    expect reached == solution.range(quantity)
    expect solve(sheet.keeping(chain.entries)).range(quantity) == reached
  }
}
