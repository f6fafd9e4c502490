// The controls that act on a whole sheet.
import icons { Icon }
import widgets/menus
import widgets/toasts
import ../desk
import ../replacing
import ../rules/editing { blanks, resized, with_zeros }
import ../rules/examples { Example }
import ../rules/shape { Shape, Side, max_side }
import ../rules/sheet { Sheet }
import ./kept_input { KeptInput }
import ./new_sheet { NewSheet }
import ./replaced_sheets { ReplacedSheets }

pub view Toolbar() {
  var is_starting = false

  // Forgetting the replaced sheets removes their menu. The tabindex then keeps the focus here.
  <div class="toolbar" tabindex="-1">
    <button
      class="ghost icon"
      aria-label="Undo"
      disabled={not desk.history.can_undo()}
      on.click={desk.step(:back)}
    >
      <Icon name={icons.undo_2}/>
    </button>
    <button
      class="ghost icon"
      aria-label="Redo"
      disabled={not desk.history.can_redo()}
      on.click={desk.step(:forward)}
    >
      <Icon name={icons.redo_2}/>
    </button>
    <ReplacedSheets/>
    <menus.Menu class="ghost">
      view label() { "Examples" }
      for example in Example.all {
        <menus.MenuItem
          aria-label={example.title}
          on.click={replacing.replace_with(example.sheet())}
        >
          <span class="listed-sheet">
            {example.title}<small class="muted">{example.lesson}</small>
          </span>
        </menus.MenuItem>
      }
    </menus.Menu>
    <button class="primary" on.click={@is_starting = true}>"New sheet"</button>
  </div>
  if @is_starting { <NewSheet on.close={@is_starting = false}/> }
}

fn resize(shape: Shape) {
  next = resized(desk.sheet, shape)
  lost = desk.sheet.entries.size - next.entries.size
  desk.change_to(next)
  if lost > 0 {
    toasts.show("{lost.with_noun("entry", "entries")} didn't fit. You can undo that.")
  }
}

pub view SheetBar() {
  live unknown = blanks(desk.solution)

  <div class="sheet-bar">
    <KeptInput
      place={:title}
      id="title"
      class="title"
      aria-label="Title"
      placeholder="Untitled sheet"
      kept={desk.sheet.title}
    />
    <button
      class="small"
      disabled={@unknown.is_empty()}
      on.click={desk.change_to(with_zeros(desk.sheet, @unknown))}
    >
      "Fill blanks with 0"
    </button>
    <Stepper
      noun="column"
      count={desk.shape.columns}
      on.resize={resize(Shape { ..desk.shape, columns: value })}
    />
    <Stepper
      noun="row"
      count={desk.shape.rows}
      on.resize={resize(Shape { ..desk.shape, rows: value })}
    />
    <div class="switches">
      <Switch
        label="Goes on rightward"
        is_on={desk.shape.is_right_open}
        on.flip={resize(Shape { ..desk.shape, is_right_open: value })}
      />
      <Switch
        label="Goes on upward"
        is_on={desk.shape.is_top_open}
        on.flip={resize(Shape { ..desk.shape, is_top_open: value })}
      />
      <Switch
        label="Fibration"
        is_on={desk.sheet.is_fibration}
        on.flip={desk.change_to(Sheet { ..desk.sheet, is_fibration: value })}
      />
    </div>
  </div>
}

view Switch(label: Str, is_on: Bool, on.flip: Bool) {
  <label>
    <input type="checkbox" role="switch" checked={is_on} on.change={on.flip(checked)}/>
    {label}
  </label>
}

view Stepper(noun: Str, count: Side, on.resize: Side) {
  <div class="stepper">
    <button
      class="ghost icon small"
      aria-label="Remove a {noun}"
      disabled={count == 1}
      on.click={on.resize(max(count - 1, 1))}
    >
      <Icon name={icons.minus}/>
    </button>
    <span>{count.with_noun(noun, "{noun}s")}</span>
    <button
      class="ghost icon small"
      aria-label="Add a {noun}"
      disabled={count == max_side}
      on.click={on.resize(min(count + 1, max_side))}
    >
      <Icon name={icons.plus}/>
    </button>
  </div>
}
