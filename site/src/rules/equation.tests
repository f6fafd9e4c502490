import ./helpers { dimension, rank, total }
import ./law { all_laws, turns }
import ./shape { Cell }

test "following a cell through the pages cancels the pages between" {
  equation = Equation(Shape { columns: 6, rows: 4 }, turns(Cell { page: 2, p: 2, q: 2 }, 5))
  expect equation.sides.left == [dimension(2, 2, 2)]
  expect equation.sides.right == [dimension(5, 2, 2), rank(2, 0, 3), rank(2, 2, 2), rank(3, 2, 2)]
}

test "all the laws add up to the alternating sum, with no rank left" {
  shape = Shape { columns: 3, rows: 2 }
  sides = Equation(shape, all_laws(shape)).sides
  expect sides.left
    == [dimension(2, 0, 0), dimension(2, 1, 1), dimension(2, 2, 0), total(1), total(3)]
  expect sides.right
    == [dimension(2, 0, 1), dimension(2, 1, 0), dimension(2, 2, 1), total(0), total(2)]
}
