// The menu that brings back a sheet that was replaced.
import widgets/dialog
import widgets/menus
import ../replacing
import ../rules/sheet { Sheet }

fn title_of(sheet: Sheet) -> Text {
  if sheet.title.is_blank() { "Untitled sheet" } else { sheet.title }
}

fn size_of(sheet: Sheet) -> Text {
  "{sheet.shape.columns} by {sheet.shape.rows}, {sheet.entries.size.with_noun("entry", "entries")}"
}

action ask_to_forget() {
  skip if running

  if await dialog.confirm(
    "Forget the replaced sheets?",
    detail: "The sheet that's open stays.",
    accept: "Forget",
    is_destructive: true,
  ) {
    replacing.forget_replaced()
  }
}

pub view ReplacedSheets() {
  if not replacing.replaced.is_empty() {
    <menus.Menu class="ghost">
      view label() { "Replaced sheets" }
      for at, sheet in replacing.replaced key at {
        <menus.MenuItem aria-label={title_of(sheet)} on.click={replacing.replace_with(sheet)}>
          <span class="listed-sheet">
            {title_of(sheet)}<small class="muted">{size_of(sheet)}</small>
          </span>
        </menus.MenuItem>
      }
      <menus.MenuItem class="danger" on.click={ask_to_forget()}>"Forget them…"</menus.MenuItem>
    </menus.Menu>
  }
  <dialog.ConfirmDialog/>
}
