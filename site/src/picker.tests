import test_tabs { BrowserTab, css }
import ./playing { Pointer, open_window, store_solved }

with test_tabs

// Each size and its count is whole, in its own button and in the window.
fn expect_sizes_fit(tab: BrowserTab, width: Int, solved: Int) {
  expect not tab.overflows_horizontally(css("html"))
  expect not tab.overflows_horizontally(css("header button, header .badge"))
  expect tab.texts(css("header .badge")) == List.filled(4, "{solved}")
  buttons = tab.bounding_boxes(css("header button"))
  for at, button in buttons {
    expect button.x >= 0.0 and button.x + button.width <= F64(width)
    expect not buttons[..at].any(other => other.overlaps(button))
  }

  for at, badge in tab.bounding_boxes(css("header .badge")) {
    expect buttons[at].y <= badge.y and badge.y + badge.height <= buttons[at].y + buttons[at].height
  }
}

test "on a phone, the sizes fit once a puzzle of each is solved" {
  tab = open_window(:finger, 390, 800)
  store_solved(tab, 1)
  tab.visit("/?canal=valley-8")
  expect_sizes_fit(tab, 390, 1)
}
