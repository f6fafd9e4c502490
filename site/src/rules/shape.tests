expect Cell { page: 2, p: 0, q: 1 }.target() == Cell { page: 2, p: 2, q: 0 }
expect Cell { page: 4, p: 1, q: 5 }.target() == Cell { page: 4, p: 5, q: 2 }
expect Cell { page: 0, p: 1, q: 1 }.target() == Cell { page: 0, p: 1, q: 2 }
expect Cell { page: 3, p: 4, q: 0 }.source() == Cell { page: 3, p: 1, q: 2 }

expect Shape { columns: 3, rows: 2 }.last_page() == 3
expect Shape { columns: 12, rows: 4 }.last_page() == 5
expect Shape { columns: 4, rows: 12 }.last_page() == 4
expect Shape { columns: 1, rows: 1 }.last_page() == 3

test "a diagonal is cut off by the edges of the grid" {
  cells = Shape { columns: 4, rows: 2 }.diagonal(2, 3)
  expect cells.map(cell => (cell.p, cell.q)) == [(2, 1), (3, 0)]
}

test "a 3 by 2 grid has two pages of six cells, one arrow and four totals" {
  shape = Shape { columns: 3, rows: 2 }
  expect Set.of(shape.quantities()).size == 17
  expect shape.quantities().all(quantity => shape.has(quantity))
}

test "every grid lists each of its quantities once" {
  shape = Shape { columns: each(1..=12), rows: each(1..=12), first_page: each(0..=2) }
  var nearby = List.filled_by(25, n => Quantity.total(n - 1))
  for page in -1..=13 {
    for p in -1..=shape.columns {
      for q in -1..=shape.rows {
        nearby.extend([:dimension(Cell { page, p, q }), :rank(Cell { page, p, q })])
      }
    }
  }

  (listed, wanted) = (shape.quantities(), nearby.filter(it => shape.has(it)))
  expect listed.size == wanted.size and Set.of(listed) == Set.of(wanted)
}
