// What the page says of the arrows as a whole.
import ./sequence { Values, degenerates, value }
import ./shape { Quantity }
import ./solver { Solution }

pub type Verdict = contradiction | these_must_act(ranks: List<Quantity>) | none_has_to_act

pub fn judge(solution: Solution) -> Verdict {
  spec sheet = solution.sheet
  claim (result is :contradiction) == solution.is_contradiction()

  // Each arrow that's listed acts in every sequence that agrees with the entries.
  claim if result is :these_must_act(listed) {
    every values: Values {
      if sheet.allows(values) {
        every rank in listed { value(values, rank) > 0 }
      }
    }
  }

  // Some sequence that agrees with the entries has every rank 0.
  claim if result is :none_has_to_act {
    any values: Values { sheet.allows(values) and degenerates(sheet.shape, values) }
  }

  if solution.is_contradiction() { return :contradiction }
  acting = solution.sheet.shape.ranks().filter(rank => solution.range(rank).low > 0)
  if acting.is_empty() { :none_has_to_act } else { :these_must_act(acting) }
}
