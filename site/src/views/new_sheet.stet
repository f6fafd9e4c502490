// The dialog that starts a sheet, either blank or from a fibration.
import widgets/dialog
import ../desk
import ../rules/examples { product }
import ../rules/range { Count }
import ../rules/shape { FirstPage, Shape, max_side }
import ../rules/sheet { Sheet }
import ../rules/typing { max_entry, read_count }

fn read_betti_numbers(text: Str) -> List<Count>? {
  var numbers = List<Count>()
  spaced = text.replace(",", " ")
  for word in spaced.split(' ') {
    if not word.is_blank() { numbers.push(try read_count(word)) }
  }

  if 1 <= numbers.size <= max_side { numbers } else { none }
}

fn fibration(base: Str, fibre: Str, first_page: FirstPage) -> Sheet? {
  sheet = product(
    "",
    try read_betti_numbers(base),
    try read_betti_numbers(fibre),
    [],
    first_page: first_page,
  )
  if sheet.entries.all((_, range) => range.low <= max_entry) { sheet } else { none }
}

pub view NewSheet(on.close) {
  var first_page: FirstPage = 2
  var base = ""
  var fibre = ""

  live is_blank = @base.is_blank() and @fibre.is_blank()
  live sheet: Sheet? = if @is_blank {
    Sheet { shape: Shape { columns: 5, rows: 4, first_page: @first_page } }
  } else {
    fibration(@base, @fibre, @first_page)
  }

  fn start() {
    desk.open(@sheet else return)
    on.close()
  }

  <dialog.Dialog aria-label="Start a sheet" on.close={on.close()}>
    <form on.submit={start()}>
      <h2>"Start a sheet"</h2>
      <p class="muted">
        "For a fibration, list the Betti numbers of its base and its fibre from degree 0, and the first page gets their products. Leave both empty for a blank grid."
      </p>
      <label>"Base" <input placeholder="1 0 1" value={edit @base}/></label>
      <label>"Fibre" <input placeholder="1 1" value={edit @fibre}/></label>
      <label>
        "First page"
        <select value={edit @first_page}>
          for page in 0..=2 { <option value="{page}">"Page {page}"</option> }
        </select>
      </label>
      if @sheet is none {
        <p class="warning" role="status">
          "Give each 1 to {max_side} whole numbers, with no product over {max_entry}."
        </p>
      }
      <footer>
        <button type="button" on.click={on.close()}>"Cancel"</button>
        <button class="primary" disabled={@sheet is none}>
          if @is_blank { "Start blank" } else { "Start" }
        </button>
      </footer>
    </form>
  </dialog.Dialog>
}
