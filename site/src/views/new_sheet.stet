// The dialog that starts a sheet, either blank or from a fibration.
import widgets/dialog
import ../replacing
import ../rules/shape { FirstPage, max_side }
import ../rules/sheet { Sheet }
import ../rules/starting { Refusal, from_lists }
import ../rules/typing { max_entry }

type Reading = accepted(Sheet) | refused(Refusal)

fn advice(refusal: Refusal) -> Text {
  match refusal {
    :empty_place => "A list has an empty place before a comma. Fill it, as with 0 if there's nothing in that degree."
    :base_or_fibre => "Give the base and the fibre 1 to {max_side} whole numbers each, up to {max_entry}. Unless both begin with 1, they can't have ?, a range or a product over {max_entry}."
    :totals(most) => "Give at most {most.with_noun("total", "totals")}, one for each diagonal. Each is a whole number up to {max_entry}, a range or ?."
  }
}

pub view NewSheet(on.close) {
  var first_page: FirstPage = 2
  var base = ""
  var fibre = ""
  var totals = ""

  live is_blank = [@base, @fibre, @totals].all(list => list.is_blank())
  live reading = Reading.accepted(from_lists(@base, @fibre, @totals, @first_page)) catch refusal {
    :refused(refusal)
  }

  fn start() {
    :accepted(sheet) = @reading else return
    if replacing.replace_with(sheet) { on.close() }
  }

  <dialog.Dialog aria-label="Start a sheet" on.close={on.close()}>
    <form on.submit={start()}>
      <h2>"Start a sheet"</h2>
      <p class="muted">
        "For a fibration, list the Betti numbers of its base and its fibre from degree 0. If both begin with 1, they can have ? and ranges. End one with ... if it goes on. Leave both empty for a blank grid."
      </p>
      <label>"Base" <input placeholder="1 0 1" value={edit @base}/></label>
      <label>"Fibre" <input placeholder="1 1" value={edit @fibre}/></label>
      <label>"Totals" <input placeholder="Optional, from degree 0" value={edit @totals}/></label>
      <label>
        "First page"
        <select value={edit @first_page}>
          for page in 0..=2 { <option value="{page}">"Page {page}"</option> }
        </select>
      </label>
      if @reading is :refused(refusal) { <p class="warning" role="status">{advice(refusal)}</p> }
      <footer>
        <button type="button" on.click={on.close()}>"Cancel"</button>
        <button class="primary" disabled={@reading is :refused(_)}>
          if @is_blank { "Start blank" } else { "Start" }
        </button>
      </footer>
    </form>
  </dialog.Dialog>
}
