// Finds which entries are to blame for a contradiction, and a proof that uses just those.
import ./chain { explain_clash }
import ./equation { Equation }
import ./ledger { Ledger }
import ./narrowing { simple_arguments, sweep }
import ./network { Network }
import ./rule { Rule }
import ./shape { Quantity }
import ./sheet { Sheet }

// Holds the network to every entry, or else refutes as few of them as will do.
pub fn find_clash(sheet: Sheet, granted: [Quantity], edit network: Network) -> Ledger? {
  claim if result is some(ledger) { ledger.clash is not none and ledger.sheet.is_part_of(sheet) }

  for quantity, range in sheet.entries {
    if network.hold(quantity, range) is some(bottleneck) {
      suspects = sheet.keeping(granted + Equation(sheet.shape, bottleneck).terms())
      return refute(sheet.keeping(granted + needed_to_clash(suspects, Set.of(granted))))
    }
  }

  none
}

// Thins out entries that contradict each other, until they'd agree without any one of them. The
// network holds all but one. If releasing another lets that one in, then both are needed.
fn needed_to_clash(suspects: Sheet, granted: Set<Quantity>) -> List<Quantity> {
  var network = Network(suspects.shape), held = List<Quantity>()
  for quantity in granted {
    if network.hold(quantity, suspects.entries[quantity]) is not none {
      panic("the granted entries contradict each other")
    }
  }

  for quantity, range in suspects.entries {
    if granted.has(quantity) { continue }
    held.push(quantity)
    if network.hold(quantity, range) is not none { break }
  }

  var left_out = held.pop() else panic("a contradiction needs an entry")
  var needed: List<Quantity> = [left_out]
  for quantity in held {
    network.release(quantity)
    if network.hold(left_out, suspects.entries[left_out]) is none {
      needed.push(quantity)
      left_out = quantity
    }
  }

  needed
}

fn refute(culprits: Sheet) -> Ledger {
  claim identical(result.sheet, culprits) and result.clash is not none

  var by_steps = Ledger(culprits)
  sweep(edit by_steps, simple_arguments(culprits))
  if by_steps.clash is not none { return by_steps }

  var at_once = Ledger(culprits), network = Network(culprits.shape)
  for quantity, range in culprits.entries {
    if network.hold(quantity, range) is some(laws) {
      at_once.apply(Rule.adding(culprits.shape, laws))
    }
  }

  if at_once.clash is none { panic("the bottleneck isn't a contradiction") }
  at_once
}

// Goes through a contradiction's chain again, starting from just the entries that it cites.
pub fn without_unused_entries(refuted: Ledger) -> Ledger {
  proved require refuted.clash is not none
  claim result.clash is not none and result.sheet.is_part_of(refuted.sheet)

  chain = explain_clash(refuted)
  if chain.entries.size == refuted.sheet.entries.size { return refuted }
  var again = Ledger(refuted.sheet.keeping(chain.entries))
  for link in chain.links { again.apply(link.rule) }
  if again.clash is none { panic("the chain isn't a contradiction") }
  without_unused_entries(again)
}
