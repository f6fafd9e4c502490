// The proof that the alternating sum of the diagonals is the same on every page. Each arrow joins
// one diagonal to the next, so it takes as much from the even diagonals as from the odd ones.
// That's only so if no arrow can cross an edge.
import ./sequence {
  Values, diagonal_sum, final_page, is_sequence, rank_out, top_degree, turns_rightly,
}
import ./shape { Cell, Shape }

// The alternating sum of the first `count` diagonals of a page.
pub spec fn alternating_sum(shape: Shape, values: Values, page: Int, count: Int) -> Int {
  require 0 <= page <= final_page(shape) and 0 <= count <= top_degree(shape) + 1

  if count == 0 { return 0 }
  n = count - 1
  sum = diagonal_sum(shape, values, page, n, shape.columns)
  alternating_sum(shape, values, page, n) + (if n % 2 == 0 { sum } else { -sum })
}

pub proof fn alternating_sum_is_kept(shape: Shape, values: Values, page: Int) {
  require not shape.has_open_edge()
  require is_sequence(shape, values) and shape.first_page <= page <= final_page(shape)
  claim alternating_sum(shape, values, page, top_degree(shape) + 1)
    == alternating_sum(shape, values, shape.first_page, top_degree(shape) + 1)

  if page > shape.first_page {
    alternating_sum_is_kept(shape, values, page - 1)
    losses_cancel(shape, values, page - 1, top_degree(shape) + 1)
    nothing_leaves(shape, values, page - 1, top_degree(shape), shape.columns)
  }
}

// The ranks of the arrows that leave diagonal n from its first `columns` columns.
spec fn leaving(shape: Shape, values: Values, page: Int, n: Int, columns: Int) -> Int {
  require 0 <= page <= final_page(shape) and -1 <= n <= top_degree(shape) + 1
  require columns <= shape.columns

  if columns <= 0 { return 0 }
  p = columns - 1
  leaving(shape, values, page, n, p) + rank_out(shape, values, Cell { page, p, q: n - p })
}

// Among the first `count` diagonals, only what leaves the last of them is unmatched.
proof fn losses_cancel(shape: Shape, values: Values, page: Int, count: Int) {
  require not shape.has_open_edge()
  require is_sequence(shape, values) and shape.first_page <= page < final_page(shape)
  require 0 <= count <= top_degree(shape) + 1

  spec unmatched = leaving(shape, values, page, count - 1, shape.columns)
  claim alternating_sum(shape, values, page + 1, count)
    == alternating_sum(shape, values, page, count)
      + (if count % 2 == 0 { unmatched } else { -unmatched })

  if count == 0 {
    // Nothing is unmatched at the start, since there's no diagonal before the first.
    nothing_leaves(shape, values, page, -1, shape.columns)
  } else {
    losses_cancel(shape, values, page, count - 1)
    diagonal_turns(shape, values, page, count - 1, shape.columns)
    right_edge_is_quiet(shape, values, page, count - 2, shape.columns)
  }
}

// A diagonal loses what leaves it, and what leaves the one before it, `page` columns to the left.
proof fn diagonal_turns(shape: Shape, values: Values, page: Int, n: Int, columns: Int) {
  require not shape.has_open_edge()
  require is_sequence(shape, values) and shape.first_page <= page < final_page(shape)
  require 0 <= n <= top_degree(shape) and 0 <= columns <= shape.columns
  claim diagonal_sum(shape, values, page + 1, n, columns)
    == diagonal_sum(shape, values, page, n, columns)
      - leaving(shape, values, page, n, columns)
      - leaving(shape, values, page, n - 1, columns - page)

  if columns > 0 { diagonal_turns(shape, values, page, n, columns - 1) }
}

// No arrow leaves the last `page` columns.
proof fn right_edge_is_quiet(shape: Shape, values: Values, page: Int, n: Int, columns: Int) {
  require not shape.has_open_edge()
  require 0 <= page <= final_page(shape) and -1 <= n <= top_degree(shape) + 1
  require shape.columns - page <= columns <= shape.columns
  decreases columns + page
  claim leaving(shape, values, page, n, columns)
    == leaving(shape, values, page, n, shape.columns - page)

  if columns > shape.columns - page { right_edge_is_quiet(shape, values, page, n, columns - 1) }
}

// No arrow comes into the first diagonal, or leaves the last.
proof fn nothing_leaves(shape: Shape, values: Values, page: Int, n: Int, columns: Int) {
  require not shape.has_open_edge()
  require 0 <= page <= final_page(shape) and (n == -1 or n == top_degree(shape))
  require 0 <= columns <= shape.columns
  claim leaving(shape, values, page, n, columns) == 0

  if columns > 0 { nothing_leaves(shape, values, page, n, columns - 1) }
}
