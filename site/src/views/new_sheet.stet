// The dialog that starts a sheet, either blank or from a fibration.
import widgets/dialog
import ../replacing
import ../rules/shape { FirstPage, Shape, max_side }
import ../rules/sheet { Sheet }
import ../rules/starting { from_base_and_fibre, has_empty_place, with_totals }
import ../rules/typing { max_entry }

pub view NewSheet(on.close) {
  var first_page: FirstPage = 2
  var base = ""
  var fibre = ""
  var totals = ""

  live is_blank = @base.is_blank() and @fibre.is_blank()
  live grid: Sheet? = if @is_blank {
    Sheet { shape: Shape { columns: 5, rows: 4, first_page: @first_page } }
  } else {
    from_base_and_fibre(@base, @fibre, @first_page)
  }

  live sheet: Sheet? = if @grid is some(grid) { with_totals(grid, @totals) } else { none }

  fn start() {
    if replacing.replace_with(@sheet else return) { on.close() }
  }

  <dialog.Dialog aria-label="Start a sheet" on.close={on.close()}>
    <form on.submit={start()}>
      <h2>"Start a sheet"</h2>
      <p class="muted">
        "For a fibration, list the Betti numbers of its base and its fibre from degree 0. If both begin with 1, they can have ? and ranges. End one with ... if it goes on. Leave both empty for a blank grid."
      </p>
      <label>"Base" <input placeholder="1 0 1" value={edit @base}/></label>
      <label>"Fibre" <input placeholder="1 1" value={edit @fibre}/></label>
      <label>"Totals" <input placeholder="Optional, from degree 0" value={edit @totals}/></label>
      <label>
        "First page"
        <select value={edit @first_page}>
          for page in 0..=2 { <option value="{page}">"Page {page}"</option> }
        </select>
      </label>
      if @sheet is none {
        <p class="warning" role="status">
          if [@base, @fibre, @totals].any(list => has_empty_place(list)) {
            "A list has an empty place before a comma. Fill it, as with 0 if there's nothing in that degree."
          } else if @grid is some(grid) {
            "Give at most {grid.shape.diagonal_count().with_noun("total", "totals")}, one for each diagonal. Each is a whole number up to {max_entry}, a range or ?."
          } else {
            "Give the base and the fibre 1 to {max_side} whole numbers each, up to {max_entry}. Unless both begin with 1, they can't have ?, a range or a product over {max_entry}."
          }
        </p>
      }
      <footer>
        <button type="button" on.click={on.close()}>"Cancel"</button>
        <button class="primary" disabled={@sheet is none}>
          if @is_blank and @totals.is_blank() { "Start blank" } else { "Start" }
        </button>
      </footer>
    </form>
  </dialog.Dialog>
}
