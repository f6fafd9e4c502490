// The sheets that were replaced by others, newest first. Undo can't be relied on to bring one back,
// since a reload or another tab's change clears it.
import ./examples { Example }
import ./sheet { Sheet }

// Whether a sheet has any of her work in it.
pub fn is_worth_keeping(sheet: Sheet) -> Bool {
  is_blank = sheet.title.is_empty() and sheet.entries.is_empty()
  not is_blank and not Example.all.any(example => example.sheet() == sheet)
}

pub fn set_aside(edit replaced: List<Sheet>, sheet: Sheet) {
  claim replaced.has(sheet)
  claim every earlier in old replaced { replaced.has(earlier) }

  if not replaced.has(sheet) { replaced.insert(0, sheet) }
}
