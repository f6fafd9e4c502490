// Reads a saved sheet, which may have been damaged or edited by hand.
import json
import ./sequence { is_quantity }
import ./sheet { Sheet }
import ./typing { is_typable, max_entry }

// The solver may panic on any other sheet.
spec fn is_well_formed(sheet: Sheet) -> Bool {
  every quantity, range in sheet.entries {
    is_quantity(sheet.shape, quantity) and is_typable(range)
  }
}

pub fn could_be_typed(sheet: Sheet) -> Bool {
  claim result == is_well_formed(sheet)

  sheet.entries.all((quantity, range) => {
    sheet.shape.has(quantity) and range.low <= (range.high else range.low) <= max_entry
  })
}

pub fn read_sheet(text: Str) -> Sheet? {
  claim if result is some(sheet) { is_well_formed(sheet) }

  sheet = try json.try_decode<Sheet>(text)
  if could_be_typed(sheet) { sheet } else { none }
}

pub fn read_sheets(text: Str) -> List<Sheet>? {
  claim if result is some(sheets) {
    every sheet in sheets { is_well_formed(sheet) }
  }

  sheets = try json.try_decode<List<Sheet>>(text)
  if sheets.all(sheet => could_be_typed(sheet)) { sheets } else { none }
}
