// Reads a saved sheet, which may have been damaged or edited by hand.
import json
import ./sheet { Sheet }
import ./typing { max_entry }

pub fn read_sheet(text: Str) -> Sheet? {
  sheet = try json.try_decode<Sheet>(text)
  could_be_typed = sheet.entries.all((quantity, range) => {
    sheet.shape.has(quantity) and range.low <= (range.high else range.low) <= max_entry
  })

  if could_be_typed { sheet } else { none }
}
