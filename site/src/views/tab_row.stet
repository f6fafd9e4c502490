// Scrolls the row of tabs. That takes a layout, so it's a port, and most tests can do without one.
import browser

// The pixels to leave beside a tab, as the row's padding does at its ends.
const focus_ring = 2.0

pub port TabRow {
  show_open_tab()
}

pub data MeasuredTabRow {}

pub MeasuredTabRow is TabRow {
  // `scroll_into_view` would move the window too.
  fn show_open_tab(self) {
    row = document.query_selector(".pages") else panic("the row of tabs is always drawn")
    tab = row.query_selector("[aria-selected=true]") else panic("some page is always open")
    (outer, inner) = (row.get_bounding_client_rect(), tab.get_bounding_client_rect())
    if inner.left < outer.left + focus_ring {
      row.scroll_by(left: inner.left - outer.left - focus_ring)
    } else if inner.right > outer.right - focus_ring {
      row.scroll_by(left: inner.right - outer.right + focus_ring)
    }
  }
}
