// What's known about one whole number: the least and the most that it can be.

// This is far above anything that a sheet's entries can force, and keeps sums from overflowing.
pub const max_count = 1_000_000_000

pub type Count = Int where 0 <= it <= max_count

// `high` is none if there's no upper limit.
pub data Range { low: Count = 0, high: Count? = none }

pub fn Range.exactly(count: Count) -> Range { Range { low: count, high: count } }

pub spec fn Range.has(self, number: Int) -> Bool {
  @low <= number and (if @high is some(high) { number <= high } else { true })
}

// The one value that's left, if only one is.
pub fn Range.only(self) -> Count? {
  claim if result is some(only) {
    every number: Int { @has(number) == (number == only) }
  }

  if @high == @low { @low } else { none }
}

pub fn Range.is_zero(self) -> Bool { @high == 0 }

pub fn Range.is_open(self) -> Bool { self == Range {} }

pub fn Range.within(self, other: Range) -> Range {
  claim every number: Int { result.has(number) == (@has(number) and other.has(number)) }

  high = if @high is some(mine) { some(min(mine, other.high else mine)) } else { other.high }
  Range { low: max(@low, other.low), high }
}

pub fn Range.text(self) -> Text {
  match (@low, @high) {
    (0, none) => "?"
    (low, none) => "≥{low}"
    (low, some(high)) => if low == high { "{low}" } else { "{low}–{high}" }
  }
}
