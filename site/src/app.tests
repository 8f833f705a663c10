import test_tabs { BrowserTab, css, open_tab }
import ./playing { cell }

with test_tabs

test "the largest canal fits a phone" {
  tab = open_tab("/?canal=valley-1")
  tab.resize(360, 740)
  expect not tab.overflows_horizontally(css("html"))
}

// The page's top is in the window too, so nothing has scrolled.
fn expect_on_laptop(tab: BrowserTab, selector: Str) {
  for box in tab.bounding_boxes(css("header, {selector}")) {
    expect box.y >= 0.0 and box.y + box.height <= 800.0
  }
}

test "a Valley's first row, last row and tracing sentence fit a laptop" {
  tab = open_tab("/?canal=valley-7")
  tab.resize(1280, 800)
  tab.hover(cell("Tariq", 13))
  expect tab.texts(css(".legend p")) == [
    "To get to Tariq at 13:00, water passes A at 8:00, C at 9:00, E at 10:00, G at 11:00 and J at 12:00.",
  ]
  expect_on_laptop(tab, ".gate.farmer-0, .reach-9, .legend p")
}

test "nothing that's done at random breaks the page" {
  set_time_limit(120s)
  tab = open_tab("/?canal=hamlet-1")
  tab.set_frame_rate(4)
  tab.run_random_steps(60)
}
