// Reads the lists from which a sheet is started.
import ./examples { product }
import ./range { Count, Range }
import ./shape { Cell, FirstPage, Shape, max_side }
import ./sheet { Sheet }
import ./typing { max_entry, read_count, read_range }

// The Betti numbers of a base or a fibre, as they were typed.
data Factor { words: List<Text>, goes_on: Bool }

// Whether some comma has nothing before it. Skipping that place would shift the later degrees.
pub fn has_empty_place(list: Str) -> Bool {
  places = list.split(',').list()
  places[..places.size - 1].any(place => place.is_blank())
}

fn words_of(list: Str) -> List<Text>? {
  if has_empty_place(list) { return none }
  spaced = list.replace(",", " ")
  spaced.split(' ').list().filter(word => not word.is_blank()).map(word => Text(word))
}

fn read_factor(list: Str) -> Factor? {
  // Some keyboards turn three dots into one character.
  text = (try words_of(list.replace("…", "..."))).join(" ")
  listed = text.strip_suffix("...")
  words = try words_of(listed else text)
  if 1 <= words.size <= max_side { Factor { words, goes_on: listed is not none } } else { none }
}

fn read_ranges(words: [Text]) -> List<Range>? {
  ranges = words.filter_map(word => read_range(word))
  if ranges.size == words.size { ranges } else { none }
}

fn read_counts(words: [Text]) -> List<Count>? {
  counts = words.filter_map(word => read_count(word))
  if counts.size == words.size { counts } else { none }
}

pub fn from_base_and_fibre(base_list: Str, fibre_list: Str, first_page: FirstPage) -> Sheet? {
  (base, fibre) = (try read_factor(base_list), try read_factor(fibre_list))
  shape = Shape {
    columns: base.words.size,
    rows: fibre.words.size,
    first_page,
    is_right_open: base.goes_on,
    is_top_open: fibre.goes_on,
  }

  if read_count(base.words[0]) == 1 and read_count(fibre.words[0]) == 1 {
    return fibration(shape, try read_ranges(base.words), try read_ranges(fibre.words))
  }

  (across, up) = (try read_counts(base.words), try read_counts(fibre.words))
  filled = Sheet { ..product("", across, up, [], first_page: first_page), shape }
  if filled.entries.all((_, range) => range.low <= max_entry) { filled } else { none }
}

fn fibration(shape: Shape, base: [Range], fibre: [Range]) -> Sheet {
  // The products are left to be deduced.
  claim every quantity, _ in result.entries {
    quantity is :dimension(cell) and cell.page == shape.first_page and (cell.p == 0 or cell.q == 0)
  }

  var sheet = Sheet { shape, is_fibration: true }
  page = shape.first_page
  for p, range in base { sheet.entries[:dimension(Cell { page, p, q: 0 })] = range }
  for q, range in fibre { sheet.entries[:dimension(Cell { page, p: 0, q })] = range }

  sheet
}

// Types in a list of totals from degree 0, unless it outruns the diagonals.
pub fn with_totals(take sheet: Sheet, list: Str) -> Sheet? {
  totals = try read_ranges(try words_of(list))
  if totals.size > sheet.shape.diagonal_count() { return none }
  for n, range in totals { sheet.entries[:total(n)] = range }

  sheet
}
