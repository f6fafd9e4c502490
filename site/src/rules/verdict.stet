// What the page says of the arrows as a whole.
import ./editing { with_zeros }
import ./network { Network }
import ./sequence { Values, degenerates, is_arrow, value }
import ./shape { Cell, Quantity }
import ./sheet { Sheet }
import ./solver { Solution, find_clash }

// `some_must_act` has the entries that couldn't all hold if no arrow acted.
pub type Verdict =
  | contradiction
  | these_must_act(ranks: List<Quantity>)
  | some_must_act(entries: List<Quantity>)
  | none_has_to_act

spec fn can_degenerate(sheet: Sheet) -> Bool {
  any values: Values { sheet.allows(values) and degenerates(sheet.shape, values) }
}

pub fn judge(solution: Solution) -> Verdict {
  spec sheet = solution.sheet
  claim (result is :contradiction) == solution.is_contradiction()

  // Each arrow that's listed acts in every sequence that agrees with the entries.
  claim if result is :these_must_act(listed) {
    every values: Values {
      if sheet.allows(values) {
        every rank in listed { value(values, rank) > 0 }
      }
    }
  }

  // Only arrows are listed, and each whose range leaves out 0 is.
  claim if result is :these_must_act(listed) {
    not listed.is_empty()
      and (every rank in listed { rank is :rank(cell) and is_arrow(sheet.shape, cell) })
  }

  claim every cell: Cell {
    if is_arrow(sheet.shape, cell) and solution.range(:rank(cell)).low > 0 {
      result is :contradiction or (result is :these_must_act(listed) and listed.has(:rank(cell)))
    }
  }

  // No sequence with every rank 0 agrees with the entries, or even with just those that are named.
  claim if result is :some_must_act(named) {
    (every entry in named { sheet.entries.has(entry) })
      and not can_degenerate(sheet)
      and not can_degenerate(sheet.keeping(named))
  }

  // Some sequence that agrees with the entries has every rank 0.
  claim if result is :none_has_to_act { can_degenerate(sheet) }

  if solution.is_contradiction() { return :contradiction }
  acting = solution.sheet.shape.ranks().filter(rank => solution.range(rank).low > 0)
  if not acting.is_empty() { return :these_must_act(acting) }

  // Each rank can be 0, but they may not all be able to at once.
  prove every rank in sheet.shape.ranks() { solution.range(rank).has(0) }
  if obstruction(solution.sheet) is some(entries) {
    :some_must_act(entries)
  } else {
    :none_has_to_act
  }
}

// Supposes that every rank is 0, and gives the entries that then clash, if any do.
fn obstruction(sheet: Sheet) -> List<Quantity>? {
  proved require every quantity, typed in sheet.entries {
    if quantity is :rank(cell) and is_arrow(sheet.shape, cell) { typed.has(0) }
  }

  claim (result is none) == can_degenerate(sheet)
  claim if result is some(named) {
    (every entry in named { sheet.entries.has(entry) }) and not can_degenerate(sheet.keeping(named))
  }

  ranks = sheet.shape.ranks()
  var network = Network(sheet.shape)
  refuted = try find_clash(with_zeros(sheet, ranks), ranks, edit network)
  named = refuted.sheet.entries.keys().filter(it => not ranks.has(it)).sorted_by(it => it.order())

  // What was refuted is just the named entries and the zeros.
  prove every values: Values {
    if sheet.keeping(named).allows(values) and degenerates(sheet.shape, values) {
      refuted.sheet.allows(values)
    }
  }

  named
}
