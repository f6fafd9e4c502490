// What the page says of the arrows as a whole.
import ./editing { with_zeros }
import ./network { Network }
import ./sequence { Values, degenerates, is_arrow, value }
import ./shape { Cell, Quantity }
import ./sheet { Sheet }
import ./solver { Solution, confirm, examine }

// `some_must_act` has the entries that couldn't all hold if no arrow acted. `none_is_known` is for
// a fibration whose first page has open cells.
pub type Verdict =
  | contradiction
  | these_must_act(ranks: List<Quantity>)
  | some_must_act(entries: List<Quantity>, rests_on_fibration: Bool)
  | none_has_to_act
  | none_is_known

spec fn can_degenerate(sheet: Sheet) -> Bool {
  any values: Values { sheet.allows(values) and degenerates(sheet.shape, values) }
}

// No sequence with every rank 0 agrees with the entries, or even with just those that are named.
// That's so with Fibration off too, unless it's said to rest on that.
spec fn are_in_the_way(sheet: Sheet, named: [Quantity], rests_on_fibration: Bool) -> Bool {
  (every entry in named { sheet.entries.has(entry) })
    and (sheet.is_fibration or not rests_on_fibration)
    and not can_degenerate(sheet)
    and not can_degenerate(sheet.keeping(named))
    and not can_degenerate(sheet.part(named, rests_on_fibration))
}

pub fn judge(solution: Solution) -> Verdict {
  spec sheet = solution.sheet
  claim (result is :contradiction) == solution.is_contradiction()

  // Each arrow that's listed acts in every sequence that agrees with the entries.
  claim if result is :these_must_act(listed) {
    every values: Values {
      if sheet.allows(values) {
        every rank in listed { value(values, rank) > 0 }
      }
    }
  }

  // Only arrows are listed, and each whose range leaves out 0 is.
  claim if result is :these_must_act(listed) {
    not listed.is_empty()
      and (every rank in listed { rank is :rank(cell) and is_arrow(sheet.shape, cell) })
  }

  claim every cell: Cell {
    if is_arrow(sheet.shape, cell) and solution.range(:rank(cell)).low > 0 {
      result is :contradiction or (result is :these_must_act(listed) and listed.has(:rank(cell)))
    }
  }

  claim if result is :some_must_act(named, rests_on_fibration) {
    are_in_the_way(sheet, named, rests_on_fibration)
  }

  // Some sequence that agrees with the entries has every rank 0.
  claim if result is :none_has_to_act { can_degenerate(sheet) and solution.ledger.is_exact() }
  claim if result is :none_is_known { not solution.ledger.is_exact() }

  if solution.is_contradiction() { return :contradiction }
  acting = solution.sheet.shape.ranks().filter(rank => solution.range(rank).low > 0)
  if not acting.is_empty() { return :these_must_act(acting) }

  // Each rank can be 0, but they may not all be able to at once.
  prove every rank in sheet.shape.ranks() { solution.range(rank).has(0) }
  suppose_none_acts(solution.sheet, solution.ledger.is_exact())
}

// Supposes that every rank is 0, and gives the entries that then clash, if any are found to.
fn suppose_none_acts(sheet: Sheet, is_exact: Bool) -> Verdict {
  proved require every quantity, typed in sheet.entries {
    if quantity is :rank(cell) and is_arrow(sheet.shape, cell) { typed.has(0) }
  }

  claim match result {
    :some_must_act(named, rests_on_fibration) => are_in_the_way(sheet, named, rests_on_fibration)
    :none_has_to_act => is_exact and can_degenerate(sheet)
    :none_is_known => not is_exact
    else => false
  }

  ranks = sheet.shape.ranks()
  supposed = with_zeros(sheet, ranks)
  var network = Network(sheet.shape)
  ledger = examine(supposed, ranks, edit network)
  if ledger.clash is none {
    if not is_exact { return :none_is_known }
    confirm(supposed, network)
    return :none_has_to_act
  }

  named = ledger.sheet.entries.keys().filter(it => not ranks.has(it)).sorted_by(it => it.order())

  // What was refuted is just the named entries and the zeros.
  prove every values: Values {
    if sheet.part(named, ledger.sheet.is_fibration).allows(values)
        and degenerates(sheet.shape, values) {
      ledger.sheet.allows(values)
    }
  }

  :some_must_act(named, ledger.sheet.is_fibration)
}
