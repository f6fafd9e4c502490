// Sums of laws. Whatever laws a search chooses to add, the equation that it gets is true.
import ./law { Law, Sides, sum_of }
import ./sequence { Values }
import ./shape { Quantity, Shape }

pub type Equation {
  pub readonly shape: Shape,
  pub readonly laws: List<Law>,
  pub readonly sides: Sides,
}
  claim @sides.always_balance(@shape)

pub fn Equation.new(shape: Shape, take laws: List<Law>) -> Equation {
  claim result.shape == shape

  var sum = Sides {}
  for law in laws {
    sides = law.sides(shape)
    sum.left.extend(sides.left)
    sum.right.extend(sides.right)
  }

  Equation { shape, laws, sides: canceled(in_order(sum.left), in_order(sum.right)) }
}

pub fn Equation.terms(self) -> List<Quantity> { @sides.left + @sides.right }

fn in_order(terms: [Quantity]) -> List<Quantity> {
  claim every values: Values { sum_of(values, result) == sum_of(values, terms) }

  terms.sorted_by(term => term.order())
}

// Drops the terms that two sorted lists have in common.
fn canceled(left: [Quantity], right: [Quantity]) -> Sides {
  claim every values: Values {
    sum_of(values, result.left) - sum_of(values, result.right)
      == sum_of(values, left) - sum_of(values, right)
  }

  var kept = Sides {}, i = 0, j = 0
  while i < left.size or j < right.size {
    invariant 0 <= i <= left.size and 0 <= j <= right.size
    invariant every values: Values {
      sum_of(values, kept.left) - sum_of(values, kept.right)
        == sum_of(values, left[..i]) - sum_of(values, right[..j])
    }

    if i < left.size and j < right.size and left[i] == right[j] {
      i += 1
      j += 1
    } else if j == right.size or (i < left.size and left[i].order() < right[j].order()) {
      kept.left.push(left[i])
      i += 1
    } else {
      kept.right.push(right[j])
      j += 1
    }
  }

  kept
}
