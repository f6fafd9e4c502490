// Reads what's typed into a field.
import ./range { Count, Range }

pub const max_entry = 9999

// An entry allows some number, and names none that's too large.
pub spec fn is_typable(range: Range) -> Bool {
  range.has(range.low) and range.low <= max_entry and (range.high else 0) <= max_entry
}

// Reads "3", "1-3", "1..3", ">=2", "2+", "<=4", ">0", "<5" or "?", and whatever a Range prints.
pub fn read_range(typed: Str) -> Range? {
  claim if result is some(range) { is_typable(range) }

  text = typed.trim().replace("≥", ">=").replace("≤", "<=").replace("–", "-").replace("..", "-")
  if text == "?" { return Range {} }
  if text.strip_prefix(">=") is some(low) { return Range { low: try read_count(low) } }
  if text.strip_suffix("+") is some(low) { return Range { low: try read_count(low) } }
  if text.strip_prefix("<=") is some(high) { return Range { high: try read_count(high) } }
  if text.strip_prefix(">") is some(low) {
    return Range { low: try as_entry((try read_count(low)) + 1) }
  }

  if text.strip_prefix("<") is some(high) {
    return Range { high: try as_entry((try read_count(high)) - 1) }
  }

  (from, to) = text.cut('-')
  (low, high) = (try read_count(from), try read_count(to else from))
  if low <= high { Range { low, high } } else { none }
}

pub fn read_count(text: Str) -> Count? { as_entry(try text.trim().parse_digits(10)) }

pub fn as_entry(number: Int) -> Count? {
  if 0 <= number <= max_entry { number } else { none }
}
