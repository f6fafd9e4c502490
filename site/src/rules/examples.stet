// Sheets to start from.
import ./range { Count, Range }
import ./shape { Cell, FirstPage, Shape }
import ./sheet { Sheet }
import ./starting { from_base_and_fibre, with_totals }

// A sheet whose first page has across[p] × up[q] in each cell, as a fibration's has for the Betti
// numbers of its base and its fibre. Diagonals past the end of `totals` are left unknown.
pub fn product(
  title: Str,
  across: [Count],
  up: [Count],
  totals: [Count],
  first_page: FirstPage = 2,
) -> Sheet {
  var sheet = Sheet { title, shape: Shape { columns: across.size, rows: up.size, first_page } }
  for cell in sheet.shape.cells(first_page) {
    sheet.entries[:dimension(cell)] = Range.exactly(across[cell.p] * up[cell.q])
  }

  for n, total in totals { sheet.entries[:total(n)] = Range.exactly(total) }

  sheet
}

pub table Example  | title: Str                            | lesson: Str {
  two_hopfs        | "S¹×S³ → S³×S⁷ → S²×S⁴"               | "Arrows on several pages"
  hopf             | "Hopf fibration S¹ → S³ → S²"         | "One arrow, which has to act"
  flags            | "T² → SU(3) → flag manifold"          | "Every rank is forced"
  unknown_fibre    | "What is the fibre of S⁷ → S⁴?"       | "Working back to the first page"
  loop_space       | "Loop space ΩS³ → PS³ → S³"           | "A fibre that goes on for ever"
  projective_space | "S¹ → S^∞ → CP^∞"                     | "A base that goes on for ever"
  circle_bundle    | "A circle bundle over the torus"      | "Ranges, while the totals are unknown"
  iwasawa          | "Frölicher, for the Iwasawa manifold" | "Starting from page 1"
  impossible       | "Is there an S¹ → S⁵ → S²×S²?"        | "A contradiction"
}

pub fn Example.sheet(self) -> Sheet {
  match self {
    :two_hopfs =>
      product(@title, [1, 0, 1, 0, 1, 0, 1], [1, 1, 0, 1, 1], [1, 0, 0, 1, 0, 0, 0, 1, 0, 0, 1])
    :hopf => product(@title, [1, 0, 1], [1, 1], [1, 0, 0, 1])
    :flags => product(@title, [1, 0, 2, 0, 2, 0, 1], [1, 2, 1], [1, 0, 0, 1, 0, 1, 0, 0, 1])
    :unknown_fibre =>
      without_fibre(product(@title, [1, 0, 0, 0, 1], [1, 0, 0, 0], [1, 0, 0, 0, 0, 0, 0, 1]))
    :loop_space => exercise(@title, "1 0 0 1", "1 ? ? ? ? ? ? ...", "1 0 0 0 0 0 0 0 0 0")
    :projective_space => exercise(@title, "1 ? ? ? ? ? ? ...", "1 1", "1 0 0 0 0 0 0 0")
    :circle_bundle => product(@title, [1, 2, 1], [1, 1], [])
    :iwasawa => product(@title, [1, 3, 3, 1], [1, 2, 2, 1], [1, 4, 8, 10, 8, 4, 1], first_page: 1)
    :impossible => product(@title, [1, 0, 2, 0, 1], [1, 1], [1, 0, 0, 0, 0, 1])
  }
}

fn exercise(title: Str, base: Str, fibre: Str, totals: Str) -> Sheet {
  grid = from_base_and_fibre(base, fibre, 2) else panic("an example's lists are refused")
  with_totals(Sheet { ..grid, title }, totals) else panic("an example's totals are refused")
}

// Forgets what's above the two cells of a sphere's cohomology.
fn without_fibre(take sheet: Sheet) -> Sheet {
  for q in 1..sheet.shape.rows {
    for p in [0, sheet.shape.columns - 1] {
      sheet.entries.swap_remove(:dimension(Cell { page: sheet.shape.first_page, p, q }))
    }
  }

  sheet
}
