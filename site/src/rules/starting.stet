// Reads the lists from which a sheet is started.
import ./range { Range }
import ./shape { Cell, FirstPage, Shape, max_side }
import ./sheet { Sheet }
import ./typing { max_entry, read_count, read_range }

// What's wrong with the lists. `most` is how many totals the grid has room for.
pub type Refusal = empty_place | base_or_fibre | totals(most: Int)

// The Betti numbers of a base or a fibre, as they were typed and as they're read.
pub type Factor { words: List<Text>, ranges: List<Range>, goes_on: Bool }

// The sheet that New sheet starts. It's a blank grid if there's no base and no fibre.
pub fn from_lists(base: Str, fibre: Str, totals: Str, first_page: FirstPage) -> Sheet {
  // A fibration has no cell typed outside its base and its fibre.
  claim if succeeds and result.is_fibration {
    every quantity, _ in result.entries {
      if quantity is :dimension(cell) { cell.page == first_page and (cell.p == 0 or cell.q == 0) }
    }
  }

  (base_words, fibre_words, total_words) = (words_of(base), words_of(fibre), words_of(totals))
  grid = if base_words.is_empty() and fibre_words.is_empty() {
    Sheet { shape: Shape { columns: 5, rows: 4, first_page } }
  } else {
    from_factors(read_factor(base_words), read_factor(fibre_words), first_page)
  }

  with_totals(grid, total_words)
}

pub fn words_of(list: Str) -> List<Text> {
  // Skipping a place with nothing before its comma would shift the later degrees.
  places = list.split(',').list()
  if places[..places.size - 1].any(place => place.is_blank()) { fail Refusal.empty_place }
  places.flat_map(
    place => place.split(' ').list().filter(it => not it.is_blank()).map(it => Text(it))
  )
}

pub fn read_factor(take words: List<Text>) -> Factor {
  // The dots needn't have a space before them, and some keyboards turn them into one character.
  last = (words.pop() else fail Refusal.base_or_fibre).replace("…", "...")
  before_dots = last.strip_suffix("...")
  last_number = before_dots else last
  if not last_number.is_blank() { words.push(last_number) }

  if not (1 <= words.size <= max_side) { fail Refusal.base_or_fibre }
  ranges = read_ranges(words) else fail Refusal.base_or_fibre
  Factor { words, ranges, goes_on: before_dots is not none }
}

fn read_ranges(words: [Text]) -> List<Range>? {
  ranges = words.filter_map(word => read_range(word))
  if ranges.size == words.size { ranges } else { none }
}

fn from_factors(base: Factor, fibre: Factor, first_page: FirstPage) -> Sheet {
  if read_count(base.words[0]) == 1 and read_count(fibre.words[0]) == 1 {
    return fibration(base, fibre, first_page)
  }

  sheet = multiplied_out(base, fibre, first_page)
  are_whole_numbers = (base.words + fibre.words).all(word => read_count(word) is not none)
  if not are_whole_numbers or sheet.entries.any((_, range) => range.low > max_entry) {
    fail Refusal.base_or_fibre
  }

  sheet
}

fn shape_of(base: Factor, fibre: Factor, first_page: FirstPage) -> Shape {
  Shape {
    columns: base.ranges.size,
    rows: fibre.ranges.size,
    first_page,
    is_right_open: base.goes_on,
    is_top_open: fibre.goes_on,
  }
}

// A sheet with Fibration on, and with just its base and its fibre typed.
pub fn fibration(base: Factor, fibre: Factor, first_page: FirstPage) -> Sheet {
  // The products are left to be deduced.
  claim every quantity, _ in result.entries {
    quantity is :dimension(cell) and cell.page == first_page and (cell.p == 0 or cell.q == 0)
  }

  var sheet = Sheet { shape: shape_of(base, fibre, first_page), is_fibration: true }
  page = first_page
  for p, range in base.ranges { sheet.entries[:dimension(Cell { page, p, q: 0 })] = range }
  for q, range in fibre.ranges { sheet.entries[:dimension(Cell { page, p: 0, q })] = range }

  sheet
}

// A sheet with Fibration off, and with each cell of its first page typed as base times fibre.
pub fn multiplied_out(base: Factor, fibre: Factor, first_page: FirstPage) -> Sheet {
  var sheet = Sheet { shape: shape_of(base, fibre, first_page) }
  for cell in sheet.shape.first_cells() {
    sheet.entries[:dimension(cell)] = base.ranges[cell.p].times(fibre.ranges[cell.q])
  }

  sheet
}

// Types in totals from degree 0, unless they outrun the diagonals.
pub fn with_totals(take sheet: Sheet, words: [Text]) -> Sheet {
  most = sheet.shape.diagonal_count()
  totals = read_ranges(words) else fail Refusal.totals(most)
  if totals.size > most { fail Refusal.totals(most) }
  for n, range in totals { sheet.entries[:total(n)] = range }

  sheet
}
