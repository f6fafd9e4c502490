// Sheets to start from.
import ./shape { FirstPage }
import ./sheet { Sheet }
import ./starting { fibration, multiplied_out, read_factor, with_totals, words_of }

pub table Example  | title: Str                            | lesson: Str {
  two_hopfs        | "S¹×S³ → S³×S⁷ → S²×S⁴"               | "Arrows on several pages"
  hopf             | "Hopf fibration S¹ → S³ → S²"         | "One arrow, which has to act"
  flags            | "T² → SU(3) → flag manifold"          | "Every rank is forced"
  unknown_fibre    | "What is the fibre of S⁷ → S⁴?"       | "Working back to the first page"
  loop_space       | "Loop space ΩS³ → PS³ → S³"           | "A fibre that goes on for ever"
  projective_space | "S¹ → S^∞ → CP^∞"                     | "A base that goes on for ever"
  circle_bundle    | "A circle bundle over the torus"      | "Ranges, while the totals are unknown"
  iwasawa          | "Frölicher, for the Iwasawa manifold" | "Starting from page 1"
  impossible       | "Is there an S¹ → S⁵ → S²×S²?"        | "A contradiction"
}

// The lists are written as in New sheet. With Fibration off, each product that's known is typed.
data Recipe {
  base: Text,
  fibre: Text,
  totals: Text,
  first_page: FirstPage = 2,
  is_fibration: Bool = false,
}

fn Example.recipe(self) -> Recipe {
  match self {
    :two_hopfs => Recipe {
      base: "1 0 1 0 1 0 1",
      fibre: "1 1 0 1 1",
      totals: "1 0 0 1 0 0 0 1 0 0 1",
    }
    :hopf => Recipe { base: "1 0 1", fibre: "1 1", totals: "1 0 0 1" }
    :flags => Recipe { base: "1 0 2 0 2 0 1", fibre: "1 2 1", totals: "1 0 0 1 0 1 0 0 1" }
    :unknown_fibre => Recipe { base: "1 0 0 0 1", fibre: "1 ? ? ?", totals: "1 0 0 0 0 0 0 1" }
    :loop_space => Recipe {
      base: "1 0 0 1",
      fibre: "1 ? ? ? ? ? ? ...",
      totals: "1 0 0 0 0 0 0 0 0 0",
      is_fibration: true,
    }
    :projective_space => Recipe {
      base: "1 ? ? ? ? ? ? ...",
      fibre: "1 1",
      totals: "1 0 0 0 0 0 0 0",
      is_fibration: true,
    }
    :circle_bundle => Recipe { base: "1 2 1", fibre: "1 1", totals: "" }
    :iwasawa => Recipe {
      base: "1 3 3 1",
      fibre: "1 2 2 1",
      totals: "1 4 8 10 8 4 1",
      first_page: 1,
    }
    :impossible => Recipe { base: "1 0 2 0 1", fibre: "1 1", totals: "1 0 0 0 0 1" }
  }
}

pub fn Example.sheet(self) -> Sheet {
  sheet = @recipe().sheet() catch _ { panic("an example's lists are refused") }
  Sheet { ..sheet, title: @title }
}

fn Recipe.sheet(self) -> Sheet {
  (base, fibre) = (read_factor(words_of(@base)), read_factor(words_of(@fibre)))
  totals = words_of(@totals)
  if @is_fibration {
    return with_totals(fibration(base, fibre, @first_page), totals)
  }

  // The last entries move into the gaps, and their order decides which reasons are found. So the
  // unknown products go only once the totals are in, and from the bottom row up.
  var sheet = with_totals(multiplied_out(base, fibre, @first_page), totals)
  for cell in sheet.shape.first_cells().sorted_by(it => it.q) {
    if sheet.entries[:dimension(cell)].is_unknown() { sheet.entries.swap_remove(:dimension(cell)) }
  }

  sheet
}
