// Opening another sheet, and the list that keeps the ones that were replaced.
import json
import storage
import widgets/toasts
import ./desk
import ./rules/replaced { is_worth_keeping, set_aside }
import ./rules/saving { read_sheets }
import ./rules/sheet { Sheet }
import ./viewing

live saved = storage.slot("replaced sheets", List<Sheet>(), from_text: read_sheets)

pub live replaced = @saved.value
pub live is_list_unreadable = @saved.is_unreadable

// Returns false if the sheet that's open had to stay.
pub fn replace_with(next: Sheet) -> ignorable Bool {
  if next != desk.sheet {
    if is_worth_keeping(desk.sheet) and not list_safely(desk.sheet) {
      advice = "Forgetting replaced sheets may make some."
      toasts.show(
        "There's no room to keep this sheet, so it wasn't replaced. {advice}",
        kind: :warning,
      )
      return false
    }

    toasts.show("Undo brings back the sheet that you had.")
  }

  desk.change_to(next)
  viewing.start_over()
  true
}

pub fn forget_replaced() { @saved.set([]) }

// Lists the open sheet, and returns true. If replacing it would then lose the only copy in storage,
// this leaves the list as it was, and returns false.
fn list_safely(sheet: Sheet) -> Bool {
  // With no sheet in storage there's none to lose, so a list that's only in memory will do.
  if not desk.is_sheet_stored() {
    add_to_list(sheet)
    return true
  }

  // A sheet that's listed needs no more room, but the list may not have been saved yet.
  if @replaced.has(sheet) { return add_to_list(sheet) }

  // A slot that fails to save stops hearing other tabs, so the room is tried under another key.
  if not has_room_for(json.encode(sheet)) { return false }
  if add_to_list(sheet) { return true }

  // The list took more room than the trial, as it does when an unreadable one is copied aside.
  @saved.change(it => it.retain(other => other != sheet))
  false
}

// Returns whether the list was saved. The sheet is listed either way.
fn add_to_list(sheet: Sheet) -> ignorable Bool {
  @saved.change(it => set_aside(edit it, sheet))
  not @saved.has_failed
}

fn has_room_for(text: Str) -> Bool {
  key = "replaced sheets.trial"
  Storage.set(:local, key, text) and Storage.set(:local, key, none)
}
