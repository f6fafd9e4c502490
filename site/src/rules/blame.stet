// Finds which entries are to blame for a contradiction, and a proof that uses just those.
import ./chain { explain_clash }
import ./equation { Equation }
import ./law { Law }
import ./ledger { Ledger }
import ./narrowing { simple_arguments, sweep }
import ./network { Network }
import ./rule { Rule }
import ./shape { Quantity }
import ./sheet { Sheet }

// Holds the network to every entry, or else refutes as few of them as will do.
pub fn find_clash(sheet: Sheet, granted: [Quantity], edit network: Network) -> Ledger? {
  claim if result is some(ledger) { ledger.clash is not none and ledger.sheet.is_part_of(sheet) }

  blocked = try network.hold_all(sheet.entries)
  suspects = sheet.keeping(granted + Equation(sheet.shape, blocked.laws).terms())
  refute(sheet.keeping(granted + needed_to_clash(suspects, granted)))
}

// Thins out entries that contradict each other, until they'd agree without any one of them. The
// network holds all but one. If releasing another lets that one in, then both are needed.
fn needed_to_clash(suspects: Sheet, granted: [Quantity]) -> List<Quantity> {
  var network = Network(suspects.shape)
  given = Map.of(granted, it => (it, suspects.entries[it]))
  if network.hold_all(given) is not none { panic("the granted entries contradict each other") }

  others = suspects.entries.filter((quantity, _) => not given.has(quantity))
  blocked = network.hold_all(others) else panic("the suspects agree")
  held = others.keys()[..blocked.at]
  var left_out = copy others.key_at(blocked.at)
  var needed: List<Quantity> = [left_out]
  for quantity in held {
    network.release(quantity)
    if network.hold(left_out, suspects.entries[left_out]) is none {
      needed.push(quantity)
      left_out = quantity
    }
  }

  needed
}

fn refute(culprits: Sheet) -> Ledger {
  claim identical(result.sheet, culprits) and result.clash is not none

  var by_steps = Ledger(culprits)
  sweep(edit by_steps, simple_arguments(culprits))
  if by_steps.clash is not none { return by_steps }

  var network = Network(culprits.shape)
  blocked = network.hold_all(culprits.entries) else panic("the culprits agree")
  refute_by(culprits, blocked.laws)
}

// Has proved arithmetic confirm that a bottleneck's laws can't hold on this sheet.
pub fn refute_by(sheet: Sheet, laws: [Law]) -> Ledger {
  claim identical(result.sheet, sheet) and result.clash is not none

  var ledger = Ledger(sheet)
  ledger.apply(Rule.adding(sheet.shape, laws))
  if ledger.clash is none { panic("the bottleneck isn't a contradiction") }
  ledger
}

// Goes through a contradiction's chain again, starting from just the entries that it cites.
pub fn without_unused_entries(refuted: Ledger) -> Ledger {
  proved require refuted.clash is not none
  claim result.clash is not none and result.sheet.is_part_of(refuted.sheet)

  chain = explain_clash(refuted)
  if chain.entries.size == refuted.sheet.entries.size { return refuted }
  var again = Ledger(refuted.sheet.keeping(chain.entries))
  for link in chain.links { again.apply(link.rule) }
  if again.clash is none { panic("the chain isn't a contradiction") }
  without_unused_entries(again)
}
