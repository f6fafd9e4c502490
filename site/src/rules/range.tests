const huge = Range.exactly(max_count)

expect Range { low: 2, high: 3 }.times(Range { low: 4 }) == Range { low: 8 }
expect Range {}.times(Range.exactly(0)) == Range.exactly(0)
expect huge.times(huge) == Range { low: max_count }

expect Range { low: 3, high: 7 }.divided_by(Range.exactly(2)) == Range { low: 2, high: 3 }
expect Range.exactly(3).divided_by(Range.exactly(2)) == Range { low: 2 }
expect Range.exactly(6).divided_by(Range {}) == Range { low: 1 }
expect Range.exactly(0).divided_by(Range { low: 1 }) == Range.exactly(0)
expect Range.exactly(0).divided_by(Range.exactly(0)) == Range {}

expect Range.exactly(max_product).capped() == Range.exactly(max_product)
expect Range.exactly(max_product + 1).capped() == Range { low: max_product }

fn ranges_up_to(most: Int) -> List<Range> {
  List
    .filled_by(most + 1, high => List.filled_by(high + 1, low => Range { low, high }))
    .flat_map(it => it)
}

fn members(range: Range) -> List<Int> {
  List.filled_by(
    (range.high else panic("it has no end")) - range.low + 1,
    at => Int(range.low + at),
  )
}

test "a product's range runs from the least product to the most" {
  (first, second) = (each(ranges_up_to(4)), each(ranges_up_to(4)))
  products = members(first).flat_map(a => members(second).map(b => a * b)).sorted()
  expect first.times(second) == Range { low: products[0], high: products[products.size - 1] }
}

test "dividing keeps just the numbers whose multiples straddle or meet the range" {
  for whole in ranges_up_to(9) {
    for factor in ranges_up_to(4).filter(it => it.low > 0) {
      fitting = members(Range { high: 10 }).filter(a => {
        multiples = members(factor).map(b => a * b)
        multiples.any(it => it >= whole.low) and multiples.any(it => it <= (whole.high else it))
      })

      quotient = whole.divided_by(factor)
      if fitting.is_empty() {
        expect quotient.times(factor).is_above(whole)
      } else {
        expect members(quotient) == fitting
      }
    }
  }
}
