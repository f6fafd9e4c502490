import ./helpers { total }
import ./range { Range }
import ./shape { Shape }

test "a blank sheet or an example is worth keeping once anything is typed in it" {
  blank = Sheet { shape: Shape { columns: 5, rows: 4 } }
  for untouched in Example.all.map(it => it.sheet()) + [blank] {
    expect not is_worth_keeping(untouched)
    expect is_worth_keeping(Sheet { ..untouched, title: "Thesis" })
    var typed_in = copy untouched
    typed_in.entries[total(0)] = Range {}
    expect is_worth_keeping(typed_in)
  }
}
