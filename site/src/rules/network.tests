import ./equation { Equation }
import ./helpers { dimension, rank, sheet_of, total }
import ./witness { is_witness }

const small = Shape { columns: 3, rows: 2 }

test "holding an arrow fills the cells at both of its ends" {
  var network = Network(small)
  expect network.hold(rank(2, 0, 1), Range.exactly(3)) is none
  values = network.values()
  expect values.filter((_, value) => value > 0)
    == Map.of([rank(2, 0, 1), dimension(2, 0, 1), dimension(2, 2, 0)], it => (it, Size(3)))
  expect is_witness(sheet_of(small, [(rank(2, 0, 1), "3")]), values)
  expect not is_witness(sheet_of(small, [(total(1), "1+")]), values)
}

test "a bottleneck is the cell that has too little to give" {
  var network = Network(small)
  expect network.hold(dimension(2, 2, 0), Range.exactly(2)) is none
  expect network.probe(rank(2, 0, 1), 2) is none
  laws = network.probe(rank(2, 0, 1), 3) else panic("the arrow should be blocked")
  expect Equation(small, laws).terms() == [dimension(2, 2, 0), dimension(3, 2, 0), rank(2, 0, 1)]

  network.release(dimension(2, 2, 0))
  expect network.probe(rank(2, 0, 1), max_count) is none
}
