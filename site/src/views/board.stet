// One page of the spectral sequence. Its fields lie over a drawing of its axes and arrows.
import ../desk
import ../rules/shape { Cell }
import ../viewing
import ./arrows { arrows_on }
import ./field { Field, room_for, standing }

// These are in the drawing's own units. A cell's box is smaller than its step, to leave a gap.
const least_step_x = 100.0
const step_y = 76.0
const axis_room = 36.0
const label_room = 22.0
const box_reach_x = 32.0
const box_reach_y = 24.0

// The board scrolls once its columns would be narrower than this many rem.
const narrowest_column = 4.25

// A grid with this many rows is drawn at its smallest, as a wide one is, to keep it on the screen.
// Long numbers then widen its columns, and leave its rows as they are.
const tall_rows = 7

type Point { x: F64, y: F64 }

live is_tall = desk.shape.rows >= tall_rows
live room = column_room(viewing.page)
live stretch = if @is_tall { @room / narrowest_column } else { 1.0 }
live step_x = least_step_x * @stretch
live margin = axis_room + (if desk.sheet.is_fibration { label_room } else { 0.0 })
live is_product_page = desk.sheet.is_fibration and viewing.page == desk.shape.first_page

// The drawing goes on past an open edge, far enough to have the middle of each arrow that crosses.
live reach = if viewing.page == desk.shape.last_page() { 1 } else { max(viewing.page, 1) }
live right_band = if desk.shape.is_right_open { @step_x * (F64(@reach) / 2.0 + 0.25) } else { 0.0 }
live top_band = if desk.shape.is_top_open { step_y * F64(max(@reach - 1, 1)) / 2.0 } else { 0.0 }

live right_edge = @margin + @step_x * F64(desk.shape.columns)
live bottom_edge = @top_band + step_y * F64(desk.shape.rows)
live width = @right_edge + @right_band
live height = @bottom_edge + @margin

fn center(cell: Cell) -> Point {
  Point {
    x: @margin + @step_x * (F64(cell.p) + 0.5),
    y: @bottom_edge - step_y * (F64(cell.q) + 0.5),
  }
}

// The point that's a fraction of the way along the arrow from a cell.
fn along(cell: Cell, fraction: F64) -> Point {
  (from, to) = (center(cell), center(cell.target()))
  Point { x: from.x + (to.x - from.x) * fraction, y: from.y + (to.y - from.y) * fraction }
}

// The fraction of an arrow that the box at each end covers.
fn covered(cell: Cell) -> F64 {
  across = @step_x * F64(cell.page) / (box_reach_x * @stretch)
  down = step_y * F64((cell.page - 1).abs()) / box_reach_y
  1.0 / max(across, down)
}

// The fractions of an arrow between which it's drawn. One that crosses an edge may be cut short.
fn drawn_span(cell: Cell) -> (F64, F64) {
  (from, to) = (center(cell), center(cell.target()))
  start = if from.y < 0.0 { -from.y / (to.y - from.y) } else { 0.0 }
  end = if to.x > @width { (@width - 4.0 - from.x) / (to.x - from.x) } else { 1.0 }
  (max(start, covered(cell)), min(end, 1.0 - covered(cell)))
}

// The width in rem that a column needs, if no field is to cover another's text. An odd page's
// ranks lie beside its cells, and an even page's lie between its rows.
fn column_room(page: Int) -> F64 {
  var for_cell = 0.0, for_rank = 0.0
  for cell in desk.shape.cells(page) { for_cell = max(for_cell, room_for(:dimension(cell))) }
  for cell in arrows_on(page) { for_rank = max(for_rank, room_for(:rank(cell))) }
  max(narrowest_column, if page % 2 == 1 { for_cell + for_rank } else { max(for_cell, for_rank) })
}

live lit_diagonal: Int? = match viewing.picked {
  some(:total(n)) => n
  some(:dimension(cell)) => cell.p + cell.q
  else => none
}

pub view Board() {
  live cells = desk.shape.cells(viewing.page)
  live arrows = arrows_on(viewing.page)

  <div class="board-scroller" tabindex="0" role="group" aria-label="Grid">
    <div
      class="board"
      style.width="{if @is_tall { 0 } else { 100 }}%"
      style.min-width="{@width / @step_x * @room}rem"
      style.max-width="{@width * 1.1}px"
    >
      <svg viewBox="0 0 {@width} {@height}" aria-hidden="true">
        for cell in @cells key (cell.p, cell.q) { <Square cell={cell}/> }
        <OpenEdges/>
        <Axes/>
        if @is_product_page { <FactorLabels/> }
        for cell in @arrows key (cell.page, cell.p, cell.q) { <Arrow cell={cell}/> }
      </svg>
      for cell in @cells key (cell.page, cell.p, cell.q) {
        <Pinned at={center(cell)} class="cell"><Field quantity={:dimension(cell)}/></Pinned>
      }
      // An arrow's middle always falls in a gap between two cells, and no two arrows share one.
      for cell in @arrows key (cell.page, cell.p, cell.q) {
        <Pinned at={along(cell, 0.5)} class="rank"><Field quantity={:rank(cell)}/></Pinned>
      }
    </div>
  </div>
}

view Pinned(at: Point, children: view(), ...div) {
  <div style.left="{at.x / @width * 100.0}%" style.top="{at.y / @height * 100.0}%" ...>
    children()
  </div>
}

view Square(cell: Cell) {
  <rect
    class="square"
    class.factor={@is_product_page and cell.is_on_axis()}
    class.lit={@lit_diagonal == cell.p + cell.q}
    x="{center(cell).x - @step_x / 2.0}"
    y="{center(cell).y - step_y / 2.0}"
    width="{@step_x}"
    height="{step_y}"
  />
}

view OpenEdges() {
  if desk.shape.is_top_open {
    <g class="open-edge top">
      <rect x="{@margin}" y="0" width="{@width - @margin}" height="{@top_band}"/>
      <path d="M {@margin} {@top_band} H {@right_edge}"/>
      <text x="{@margin - 18.0}" y="{@top_band - 10.0}">"⋮"</text>
    </g>
  }
  if desk.shape.is_right_open {
    <g class="open-edge right">
      <rect
        x="{@right_edge}"
        y="{@top_band}"
        width="{@right_band}"
        height="{@bottom_edge - @top_band}"
      />
      <path d="M {@right_edge} {@top_band} V {@bottom_edge}"/>
      <text x="{@right_edge + 24.0}" y="{@bottom_edge + 20.0}">"⋯"</text>
    </g>
  }
}

view Axes() {
  <path class="axis" d="M {@margin} 0 V {@bottom_edge} H {@width}"/>
  for p in 0..desk.shape.columns {
    <text x="{center(Cell { page: 0, p, q: 0 }).x}" y="{@bottom_edge + 20.0}">"{p}"</text>
  }
  for q in 0..desk.shape.rows {
    <text x="{@margin - 18.0}" y="{center(Cell { page: 0, p: 0, q }).y}">"{q}"</text>
  }
  <text class="letter" x="{@margin - 18.0}" y="8">"q"</text>
  <text class="letter" x="{@width - 8.0}" y="{@bottom_edge + 18.0}">"p"</text>
}

view FactorLabels() {
  <text class="factor-label" x="{(@margin + @right_edge) / 2.0}" y="{@height - 14.0}">"Base"</text>
  <text
    class="factor-label"
    transform="translate(13 {(@top_band + @bottom_edge) / 2.0}) rotate(-90)"
  >
    "Fibre"
  </text>
}

view Arrow(cell: Cell) {
  live from = along(cell, drawn_span(cell).0)
  live to = along(cell, drawn_span(cell).1)
  live degrees = (@to.y - @from.y).atan2(@to.x - @from.x).to_degrees()

  <g class="arrow {standing(desk.solution.range(:rank(cell))).name}">
    <path
      class="shaft"
      d="M {@from.x.round()} {@from.y.round()} L {@to.x.round()} {@to.y.round()}"
    />
    <path d="M -10 -5 L 0 0 L -10 5" transform="translate({@to.x} {@to.y}) rotate({@degrees})"/>
  </g>
}
