// The diagonals of the open page, above the totals that survive on them.
import ../desk
import ../rules/sums { alternating_sum, diagonal_sums, final_totals }
import ../viewing
import ../wording
import ./field { Field }

fn figure(number: Int?) -> Text {
  if number is some(known) { "{known}".replace("-", "−") } else { "?" }
}

pub view Totals() {
  live sums = diagonal_sums(desk.solution, viewing.page)
  live is_closed = not desk.shape.has_open_edge()

  <div class="totals" tabindex="0" role="group" aria-label="Totals">
    <table aria-label="Diagonals">
      <thead>
        <tr>
          <th scope="row">"Diagonal " <i class="math">"p + q"</i></th>
          for n in 0..@sums.size { <th scope="col">"{n}"</th> }
          if @is_closed { <th scope="col" class="euler">"Alternating sum"</th> }
        </tr>
      </thead>
      <tbody>
        <tr class="on-page">
          <th scope="row">"On page {wording.page_name(desk.shape, viewing.page)}"</th>
          for n, sum in @sums key n {
            if desk.shape.crosses_edge(n) and viewing.page != desk.shape.last_page() {
              <td class="sum muted" title="No sum, since it crosses an open edge">"—"</td>
            } else {
              <td class="sum">{figure(sum)}</td>
            }
          }
          if @is_closed { <td class="euler">{figure(alternating_sum(@sums))}</td> }
        </tr>
        <tr class="surviving">
          <th scope="row">"Survives, " <i class="math">"Hⁿ"</i></th>
          for n in 0..@sums.size { <td><Field quantity={:total(n)}/></td> }
          if @is_closed {
            <td class="euler">{figure(alternating_sum(final_totals(desk.solution)))}</td>
          }
        </tr>
      </tbody>
    </table>
  </div>
}
