// What one step of deduction goes by.
import ./equation { Equation }
import ./law { Law, Sides }
import ./sequence { Values, is_base_times_fibre, is_product }
import ./shape { Cell, Shape }
import ./sheet { Sheet }

// A sum holds in every sequence. The others tie a fibration's first page together: its corner is 1,
// and a cell off the axes is its base times its fibre.
pub type Rule = sum(Frozen<Equation>) | corner(Cell) | product(Cell)

pub fn Rule.adding(shape: Shape, laws: [Law]) -> Rule {
  claim result is :sum(equation) and equation.shape == shape

  :sum(Frozen.of(Equation(shape, laws)))
}

pub fn Rule.applies_to(self, sheet: Sheet) -> Bool {
  shape = sheet.shape
  match self {
    :sum(equation) => equation.shape == shape
    :corner(cell) => sheet.is_fibration and cell == Cell { page: shape.first_page, p: 0, q: 0 }
    :product(cell) => sheet.is_fibration and cell.page == shape.first_page and shape.has_cell(cell)
  }
}

pub proof fn product_holds(sheet: Sheet, cell: Cell) {
  require Rule.product(cell).applies_to(sheet)
  claim every values: Values {
    if is_product(sheet.shape, values) { is_base_times_fibre(values, cell) }
  }
}

// Unless it's a sum, the terms on the right are multiplied. The corner has none, which makes 1.
pub fn Rule.sides(self) -> Sides {
  match self {
    :sum(equation) => equation.sides
    :corner(cell) => Sides { left: [:dimension(cell)] }
    :product(cell) => Sides {
      left: [:dimension(cell)],
      right: [:dimension(cell.in_base()), :dimension(cell.in_fibre())],
    }
  }
}

pub fn fibration_rules(shape: Shape) -> List<Rule> {
  products = shape.first_cells().filter(cell => not cell.is_on_axis()).reversed()
  [Rule.corner(Cell { page: shape.first_page, p: 0, q: 0 })] + products.map(it => Rule.product(it))
}
