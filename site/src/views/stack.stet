// The stack of pages, as tabs that each show a miniature of their page.
import widgets/tabs
import ../desk
import ../wording
import ./field { standing }
import ./tab_row { TabRow }

pub view Stack() {
  live first = desk.shape.first_page
  live pages = List.filled_by(desk.shape.last_page() - @first + 1, turned => Int(@first + turned))
  live degenerate_page = desk.outcome.degenerates_at?.only()

  task follow_open_page {
    restart on desk.page, desk.times_opened

    await next_draw()
    TabRow.show_open_tab()
  }

  <tabs.Tabs
    id="pages"
    class="pages"
    aria-label="Pages"
    items={@pages}
    selected={desk.page}
    on.select={desk.turn_to(value)}
  >
    view label(page) {
      <span class="math page-name">
        <span><i>"E"</i><sub>{wording.page_name(desk.shape, page)}</sub></span>
        if @degenerate_page == page and page != desk.shape.last_page() {
          <span class="final-mark"><span>" = " <i>"E"</i><sub>"∞"</sub></span></span>
        }
      </span>
      <Miniature page={page}/>
    }
  </tabs.Tabs>
}

view Miniature(page: Int) {
  live top = desk.shape.rows - 1

  <svg
    class="miniature"
    viewBox="-0.5 -0.5 {desk.shape.columns} {desk.shape.rows}"
    aria-hidden="true"
  >
    for from in desk.arrows_on(page) key (from.p, from.q) {
      to = from.target()
      <path
        class="{standing(desk.solution.range(:rank(from))).name}"
        d="M {from.p} {@top - from.q} L {to.p} {@top - to.q}"
      />
    }
    for cell in desk.shape.cells(page) key (cell.p, cell.q) {
      <circle
        class="{standing(desk.solution.range(:dimension(cell))).name}"
        cx="{cell.p}"
        cy="{@top - cell.q}"
        r="{if desk.is_empty(cell) { 0.07 } else { 0.24 }}"
      />
    }
  </svg>
}
