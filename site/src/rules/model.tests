// A plain model of a spectral sequence, which shares no rule and no geometry with the solver. A
// sequence is a bag of classes. Each either survives, or is one of a pair that an arrow takes, and
// any number of classes can meet each such fate.
import ./helpers { dimension, rank, total }
import ./shape { Quantity, Shape }
import ./sheet { Sheet }

// `counted_by` is the number of classes with this fate, and each adds 1 to all of `adds_to`.
pub data Fate { counted_by: Quantity, adds_to: List<Quantity> }

pub type Tally = Map<Quantity, Int>

pub fn fates_of(shape: Shape) -> List<Fate> {
  var fates = List<Fate>(), last = shape.first_page + 1
  for r in shape.first_page..shape.columns {
    for p in 0..shape.columns - r {
      for q in 0..shape.rows {
        if not (0 <= q - (r - 1) < shape.rows) { continue }
        ends = life(shape, p, q, r) + life(shape, p + r, q - (r - 1), r)
        fates.push(Fate { counted_by: rank(r, p, q), adds_to: ends + [rank(r, p, q)] })
        last = r + 1
      }
    }
  }

  for p in 0..shape.columns {
    for q in 0..shape.rows {
      adds_to = life(shape, p, q, last) + [total(p + q)]
      fates.push(Fate { counted_by: dimension(last, p, q), adds_to })
    }
  }

  fates
}

// A cell on each page up to this one.
fn life(shape: Shape, p: Int, q: Int, until: Int) -> List<Quantity> {
  List.filled_by(until - shape.first_page + 1, turned => dimension(shape.first_page + turned, p, q))
}

// The sequence in which `counts[i]` classes meet `fates[i]`.
pub fn tally(fates: [Fate], counts: [Int]) -> Tally {
  var values = Tally()
  for at, fate in fates {
    for quantity in fate.adds_to { values.get_or_insert(quantity, 0) += counts[at] }
  }

  values
}

pub fn agrees(sheet: Sheet, values: Tally) -> Bool {
  sheet.entries.all((it, range) => range.low <= values[it] <= (range.high else values[it]))
}

// The quantities that have no upper limit, because some fate adds to them and to nothing that has.
pub fn unlimited(sheet: Sheet) -> Set<Quantity> {
  free = fates_of(sheet.shape)
    .filter(fate => { fate.adds_to.all(it => sheet.entries.get(it)?.high is none) })

  Set.of(free.flat_map(fate => fate.adds_to))
}

test "the model has the quantities of every grid" {
  shape = Shape { columns: each(1..=12), rows: each(1, 2, 3, 7, 11, 12), first_page: each(0..=2) }
  expect unlimited(Sheet { shape }) == Set.of(shape.quantities())
}
