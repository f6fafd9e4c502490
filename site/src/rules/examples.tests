// The order of a sheet's entries decides which reasons are found, so the examples keep theirs.
import ../wording
import ./shape { Shape }

fn listed(sheet: Sheet) -> Text {
  sheet.entries.map((it, range) => "{wording.name(sheet.shape, it)}={range.text()}").join(" ")
}

test "an example that types its cells has them in reading order, and then its totals" {
  sheet = Example.hopf.sheet()
  expect listed(sheet)
    == "E2(0,1)=1 E2(1,1)=0 E2(2,1)=1 E2(0,0)=1 E2(1,0)=0 E2(2,0)=1 H0=1 H1=0 H2=0 H3=1"
  expect sheet.shape == Shape { columns: 3, rows: 2 } and not sheet.is_fibration
}

test "the cells that an example asks for are blank, and its last totals stand in their places" {
  sheet = Example.unknown_fibre.sheet()
  expect listed(sheet)
    == [
      "H3=0 E2(1,3)=0 E2(2,3)=0 E2(3,3)=0 H2=0",
      "H5=0 E2(1,2)=0 E2(2,2)=0 E2(3,2)=0 H4=0",
      "H7=1 E2(1,1)=0 E2(2,1)=0 E2(3,1)=0 H6=0",
      "E2(0,0)=1 E2(1,0)=0 E2(2,0)=0 E2(3,0)=0 E2(4,0)=1 H0=1 H1=0",
    ].join(" ")
  expect sheet.shape == Shape { columns: 5, rows: 4 } and not sheet.is_fibration
}

test "an example that's a fibration has its base, then its fibre, and then its totals" {
  sheet = Example.projective_space.sheet()
  expect listed(sheet)
    == [
      "E2(0,0)=1 E2(1,0)=? E2(2,0)=? E2(3,0)=? E2(4,0)=? E2(5,0)=? E2(6,0)=? E2(0,1)=1",
      "H0=1 H1=0 H2=0 H3=0 H4=0 H5=0 H6=0 H7=0",
    ].join(" ")
  expect sheet.shape == Shape { columns: 7, rows: 2, is_right_open: true } and sheet.is_fibration
}
