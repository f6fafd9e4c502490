// A sheet is all that its author has typed. Nothing that's deduced is ever stored in it.
import json { Json }
import ./range { Range }
import ./sequence { Values, is_product, is_sequence, value }
import ./shape { Quantity, Shape }

pub type Ranges = Map<Quantity, Range>

pub data Sheet {
  title: Text = "",
  shape: Shape,
  entries: Ranges = Map(),
  is_fibration: Bool = false,
}

Sheet is Json

pub spec fn are_within(ranges: Ranges, values: Values) -> Bool {
  every quantity, range in ranges { range.has(value(values, quantity)) }
}

// Whether these values are a spectral sequence that agrees with every entry and switch.
pub spec fn Sheet.allows(self, values: Values) -> Bool {
  is_sequence(@shape, values)
    and are_within(@entries, values)
    and (if @is_fibration { is_product(@shape, values) })
}

// Whether the quantity is in this range in every sequence that agrees with the entries.
pub spec fn Sheet.forces(self, quantity: Quantity, range: Range) -> Bool {
  every values: Values {
    if @allows(values) { range.has(value(values, quantity)) }
  }
}

pub fn range_in(ranges: Ranges, quantity: Quantity) -> Range {
  claim if ranges.get(quantity) is some(range) {
    result == range
  } else {
    result.low == 0 and result.high is none
  }

  ranges.get(quantity) else Range {}
}

// Whether this sheet is made of some of another's entries, and has no switch on that that hasn't.
pub spec fn Sheet.is_part_of(self, whole: Sheet) -> Bool {
  @shape == whole.shape
    and (whole.is_fibration or not @is_fibration)
    and (every quantity, range in @entries { whole.entries.get(quantity) == range })
}

// Just these entries, with the Fibration switch as given.
pub spec fn Sheet.part(self, kept: [Quantity], is_fibration: Bool) -> Sheet {
  Sheet { ..@keeping(kept), is_fibration }
}

// The same sheet with just these of its entries.
pub fn Sheet.keeping(self, kept: [Quantity]) -> Sheet {
  claim result.shape == @shape and result.is_fibration == @is_fibration
  claim every quantity: Quantity {
    result.entries.get(quantity) == (if kept.has(quantity) { @entries.get(quantity) } else { none })
  }

  Sheet { ..self, entries: @entries.filter((quantity, _) => kept.has(quantity)) }
}
