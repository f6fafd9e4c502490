// A plain model of a spectral sequence, which shares no rule and no geometry with the solver. A
// sequence is a bag of classes. Each either survives, or is one of a pair that an arrow takes, and
// any number of classes can meet each such fate. Beyond an open edge there are more cells, whose
// classes meet the same fates.
import ./helpers { dimension, rank, total }
import ./shape { Quantity, Shape }
import ./sheet { Sheet }

// `counted_by` is the number of classes with this fate, and each adds 1 to all of `adds_to`.
pub data Fate { counted_by: Quantity, adds_to: List<Quantity> }

pub type Tally = Map<Quantity, Int>

// No arrow that touches a grid reaches this far past its edge.
const farthest = 13

pub fn fates_of(shape: Shape) -> List<Fate> {
  var fates = List<Fate>(), last = shape.first_page + 1
  columns = shape.columns + (if shape.is_right_open { farthest } else { 0 })
  rows = shape.rows + (if shape.is_top_open { farthest } else { 0 })
  for r in shape.first_page..columns {
    for p in 0..columns - r {
      for q in 0..rows {
        if not (0 <= q - (r - 1) < rows) { continue }
        ends = life(shape, p, q, r) + life(shape, p + r, q - (r - 1), r)
        if ends.is_empty() { continue }
        fates.push(Fate { counted_by: rank(r, p, q), adds_to: ends + [rank(r, p, q)] })
        last = r + 1
      }
    }
  }

  for p in 0..shape.columns {
    for q in 0..shape.rows {
      adds_to = life(shape, p, q, last) + [total(p + q)]
      fates.push(Fate { counted_by: dimension(last, p, q), adds_to })
    }
  }

  for n in 0..shape.columns + shape.rows - 1 {
    for p in 0..=n {
      if p < columns and n - p < rows and life(shape, p, n - p, last).is_empty() {
        fates.push(Fate { counted_by: :beyond(n), adds_to: [:beyond(n), total(n)] })
        break
      }
    }
  }

  fates
}

// A cell on each page up to this one, if it's in the grid.
fn life(shape: Shape, p: Int, q: Int, until: Int) -> List<Quantity> {
  if p >= shape.columns or q >= shape.rows { return [] }
  List.filled_by(until - shape.first_page + 1, turned => dimension(shape.first_page + turned, p, q))
}

// The sequence in which `counts[i]` classes meet `fates[i]`.
pub fn tally(fates: [Fate], counts: [Int]) -> Tally {
  var values = Tally()
  for at, fate in fates {
    for quantity in fate.adds_to { values.get_or_insert(quantity, 0) += counts[at] }
  }

  values
}

pub fn agrees(sheet: Sheet, values: Tally) -> Bool {
  sheet.entries.all((it, range) => range.low <= values[it] <= (range.high else values[it]))
}

// The quantities that have no upper limit, because some fate adds to them and to nothing that has.
pub fn unlimited(sheet: Sheet) -> Set<Quantity> {
  free = fates_of(sheet.shape)
    .filter(fate => { fate.adds_to.all(it => sheet.entries.get(it)?.high is none) })

  Set.of(free.flat_map(fate => fate.adds_to))
}

test "the model has the quantities of every grid" {
  shape = Shape { columns: each(1..=12), rows: each(1, 2, 3, 7, 11, 12), first_page: each(0..=2) }
  expect unlimited(Sheet { shape }) == Set.of(shape.quantities())
}

test "the model has the quantities of every grid with an open edge" {
  set_time_limit(120s)
  (is_right_open, is_top_open) = each((true, false), (false, true), (true, true))
  (columns, rows, first_page) = (each(1, 2, 3, 5, 12), each(1, 2, 3, 5, 12), each(0..=2))
  shape = Shape { columns, rows, first_page, is_right_open, is_top_open }
  (modelled, listed) = (unlimited(Sheet { shape }).map(it => it), shape.quantities())
  expect listed.sorted_by(it => it.order())
    == modelled.filter(it => it is not :beyond(_)).sorted_by(it => it.order())
}
