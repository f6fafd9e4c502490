// The box in which one number is typed, and in which what's deduced about it shows.
import ../desk
import ../rules/range { Range }
import ../rules/shape { Quantity }
import ../viewing
import ../wording
import ./focus
import ./kept_input { KeptInput }

// Whether a number is known to be 0, known not to be, or could go either way.
pub type Standing = zero | positive | undecided

pub fn standing(range: Range) -> Standing {
  if range.is_zero() { :zero } else if range.low > 0 { :positive } else { :undecided }
}

fn typed_text(quantity: Quantity) -> Text { desk.sheet.entries.get(quantity)?.text() else "" }

fn longest_text(quantity: Quantity) -> Int {
  max(typed_text(quantity).char_count(), desk.solution.range(quantity).text().char_count())
}

// The width in rem that a field's text needs. Short text is set larger, so it needs a minimum.
pub fn room_for(quantity: Quantity) -> F64 { max(2.1, 0.125 + 0.5 * F64(longest_text(quantity))) }

pub view Field(quantity: Quantity) {
  live typed = typed_text(quantity)
  live range = desk.solution.range(quantity)
  live is_picked = viewing.picked == quantity
  live is_narrowed = desk.sheet.entries.get(quantity) is some(entry) and entry != @range

  <div class="slot">
    <KeptInput
      place={:field(quantity)}
      id={focus.field_id(quantity)}
      class="field {standing(@range).name}"
      class.typed={not @typed.is_empty()}
      class.forced={@range.only() is not none}
      class.long={longest_text(quantity) > 3}
      class.selected={@is_picked}
      class.culprit={desk.culprits.has(quantity)}
      style.min-width="{room_for(quantity)}rem"
      aria-label={wording.name(desk.shape, quantity)}
      autocomplete="off"
      placeholder={@range.text()}
      kept={@typed}
      on.focus={
        viewing.pick(quantity)
        focus.select_text()
      }
    />
    // The answer lies over the entry until the field is picked, so it can never be taken for one.
    if @is_narrowed {
      <span
        class="field narrowed"
        class.forced={@range.only() is not none}
        class.long={@range.text().char_count() > 3}
      >
        {@range.text()}
      </span>
    }
  </div>
}
