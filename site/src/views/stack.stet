// The stack of pages, as tabs that each show a miniature of their page.
import widgets/tabs
import ../desk
import ../viewing
import ../wording
import ./arrows { arrows_on, is_empty }
import ./field { standing }

pub view Stack() {
  live first = desk.shape.first_page
  live pages = List.filled_by(desk.shape.last_page() - @first + 1, turned => Int(@first + turned))
  live degenerate_page = desk.outcome.degenerates_at?.only()

  <tabs.Tabs
    id="pages"
    class="pages"
    aria-label="Pages"
    items={@pages}
    selected={viewing.page}
    on.select={viewing.open_page(value)}
  >
    view label(page) {
      <span class="math page-name">
        <span><i>"E"</i><sub>{wording.page_name(desk.shape, page)}</sub></span>
        if @degenerate_page == page and page != desk.shape.last_page() {
          <span class="final-mark"><span>" = " <i>"E"</i><sub>"∞"</sub></span></span>
        }
      </span>
      <Miniature page={page}/>
    }
  </tabs.Tabs>
}

view Miniature(page: Int) {
  live top = desk.shape.rows - 1

  <svg
    class="miniature"
    viewBox="-0.5 -0.5 {desk.shape.columns} {desk.shape.rows}"
    aria-hidden="true"
  >
    for from in arrows_on(page) key (from.p, from.q) {
      to = from.target()
      <path
        class="{standing(desk.solution.range(:rank(from))).name}"
        d="M {from.p} {@top - from.q} L {to.p} {@top - to.q}"
      />
    }
    for cell in desk.shape.cells(page) key (cell.p, cell.q) {
      <circle
        class="{standing(desk.solution.range(:dimension(cell))).name}"
        cx="{cell.p}"
        cy="{@top - cell.q}"
        r="{if is_empty(cell) { 0.07 } else { 0.24 }}"
      />
    }
  </svg>
}
