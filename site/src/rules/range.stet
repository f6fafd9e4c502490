// What's known about one whole number: the least and the most that it can be.
import json { Json }

// A product can feed the next without end, so no bound above this is taken from one.
pub const max_product = 1_000_000_000

// This is far above anything that entries and products can force, and keeps sums from overflowing.
pub const max_count = 1_000_000_000_000_000

pub type Count = Int where 0 <= it <= max_count

// `high` is none if there's no upper limit.
pub data Range { low: Count = 0, high: Count? = none }
Range is Json

pub fn Range.exactly(count: Count) -> Range {
  claim result.low == count and result.high == count

  Range { low: count, high: count }
}

pub spec fn Range.has(self, number: Int) -> Bool {
  @low <= number and (if @high is some(high) { number <= high } else { true })
}

// The one value that's left, if only one is.
pub fn Range.only(self) -> Count? {
  claim if result is some(only) {
    every number: Int { @has(number) == (number == only) }
  }

  if @high == @low { @low } else { none }
}

pub fn Range.is_zero(self) -> Bool { @high == 0 }

pub fn Range.is_unknown(self) -> Bool { self == Range {} }

pub fn Range.within(self, other: Range) -> Range {
  claim every number: Int { result.has(number) == (@has(number) and other.has(number)) }

  high = if @high is some(mine) { some(min(mine, other.high else mine)) } else { other.high }
  Range { low: max(@low, other.low), high }
}

pub fn Range.is_above(self, other: Range) -> Bool { other.high is some(high) and @low > high }

pub fn Range.plus(self, other: Range) -> Range {
  claim every a: Int {
    every b: Int {
      if @has(a) and other.has(b) { result.has(a + b) }
    }
  }

  high = if (@high, other.high) is (some(a), some(b)) { Count.of(a + b) } else { none }
  Range { low: min(@low + other.low, max_count), high }
}

pub fn Range.minus(self, other: Range) -> Range {
  claim every a: Int {
    every b: Int {
      if @has(a) and other.has(b) and a >= b { result.has(a - b) }
    }
  }

  low = if other.high is some(most) { max(@low - most, 0) } else { 0 }
  Range { low, high: if @high is some(high) { max(high - other.low, 0) } else { none } }
}

pub fn Range.times(self, other: Range) -> Range {
  claim every a: Int {
    every b: Int {
      if @has(a) and other.has(b) { result.has(a * b) }
    }
  }

  if @is_zero() or other.is_zero() { return Range.exactly(0) }
  high = if (@high, other.high) is (some(a), some(b)) { product_of(a, b) } else { none }
  Range { low: product_of(@low, other.low) else max_count, high }
}

fn product_of(a: Count, b: Count) -> Count? {
  claim if result is some(product) { product == a * b } else { a * b > max_count }

  Count.of(try a.checked_mul(b))
}

// The numbers that something in `factor` can multiply into this range. If no whole number will do,
// this gives only a lower limit, with which the product is then too large.
pub fn Range.divided_by(self, factor: Range) -> Range {
  claim every a: Int {
    every b: Int {
      if a >= 0 and factor.has(b) and @has(a * b) { result.has(a) }
    }
  }

  low = if factor.high is some(most) and most > 0 { @low.ceil_div(most) } else { min(@low, 1) }
  if @high is some(high) and factor.low > 0 and high / factor.low >= low {
    Range { low, high: high / factor.low }
  } else {
    Range { low }
  }
}

// Forgets whatever this says about numbers over `max_product`.
pub fn Range.capped(self) -> Range {
  claim every number: Int {
    if @has(number) { result.has(number) }
  }

  is_limited = @high is some(high) and high <= max_product
  Range { low: min(@low, max_product), high: if is_limited { @high } else { none } }
}

pub fn Range.text(self) -> Text {
  match (@low, @high) {
    (0, none) => "?"
    (low, none) => "≥{low}"
    (low, some(high)) => if low == high { "{low}" } else { "{low}–{high}" }
  }
}
