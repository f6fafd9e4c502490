import ./drawing { large_closed_sheet }
import ./examples { Example }
import ./helpers { dimension, rank, total }
import ./range { Range }
import ./shape { Quantity, Shape }

fn saved_with(quantity: Quantity, range: Range) -> Text {
  json.encode(Sheet {
    shape: Shape { columns: 3, rows: 2 },
    entries: Map.of([quantity], it => (it, range)),
  })
}

test "a sheet reads back with its entries in order, so it gets the same reasons" {
  for sheet in Example.all.map(it => it.sheet())
      + List.filled_by(20, seed => large_closed_sheet(seed)) {
    read = read_sheet(json.encode(sheet)) else panic("the sheet was refused")
    expect read == sheet and read.entries.keys() == sheet.entries.keys()
  }
}

test "a saved range is read only if it could be typed" {
  expect read_sheet(saved_with(total(3), Range.exactly(9999))) is not none
  range = each(Range { low: 10000 }, Range { high: 10000 }, Range { low: 2, high: 1 })
  expect read_sheet(saved_with(total(3), range)) is none
}

test "a saved entry is read only if the grid has a place for it" {
  expect read_sheet(saved_with(rank(2, 0, 1), Range {})) is not none
  outside = each(
    total(-1),
    total(4),
    Quantity.beyond(3),
    rank(2, 1, 1),
    dimension(1, 0, 0),
    dimension(4, 0, 0),
    rank(2, Int.max_value(), 1),
  )
  expect read_sheet(saved_with(outside, Range {})) is none
}

test "a saved rank is read only if one end of its arrow is in the grid" {
  shape = Shape { columns: 3, rows: 2, first_page: 0, is_right_open: true, is_top_open: true }
  (most, least) = (Int.max_value(), -Int.max_value() - 1)
  inside = [rank(2, 0, 2), rank(2, 2, 1), rank(0, 1, 1)]
  outside = [
    rank(2, 1, 2),
    rank(2, 0, 3),
    rank(2, 2, 0),
    rank(0, 0, most),
    rank(2, most, 2),
    rank(most, 1, 2),
    rank(least, 0, 2),
    rank(2, 0, least),
  ]
  for quantity in inside[..] + outside {
    saved = json.encode(Sheet { shape, entries: Map.of([quantity], it => (it, Range {})) })
    expect (quantity, read_sheet(saved) is not none) == (quantity, inside.has(quantity))
  }
}
