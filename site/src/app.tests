import test_tabs { BrowserTab, css, open_tab }
import ./playing { cell, remark }
import ./scenes { Scene }

with test_tabs

test "the largest canal fits a phone" {
  tab = open_tab("/?canal=valley-1")
  tab.resize(360, 740)
  expect not tab.overflows_horizontally(css("html"))
}

// The page's top is in the window too, so nothing has scrolled.
fn expect_on_laptop(tab: BrowserTab, selector: Str) {
  for box in tab.bounding_boxes(css("header, {selector}")) {
    expect box.y >= 0.0 and box.y + box.height <= 800.0
  }
}

test "a Valley's first row, last row and tracing sentence fit a laptop" {
  tab = open_tab("/?canal=valley-7")
  tab.resize(1280, 800)
  tab.hover(cell("Tariq", 13))
  expect tab.texts(css(".legend p")) == [
    "To get to Tariq at 13:00, water passes A at 8:00, C at 9:00, E at 10:00, G at 11:00 and J at 12:00.",
  ]
  expect_on_laptop(tab, ".gate.farmer-0, .reach-9, .legend p")
}

// Every puzzle of a size has the same rows, so only the words around them can differ. A flood has
// the longest remark about a spill, and reach A the longest sentences. A scroll bar takes 15
// pixels.
test "in every size of puzzle, the grid and each tracing sentence fit a laptop" {
  set_time_limit(120s)
  scene = Scene(each(scenes.floods))
  (village, tab) = (scene.puzzle.village, scene.open())
  tab.resize(1265, 800)
  expect_on_laptop(tab, ".line, .legend span")
  for hour in 0..village.day {
    tab.hover(css("#reach-0-{hour}"))
    expect_on_laptop(tab, ".line, .legend p")
  }

  tab.hover(css("#gate-{village.farmers.size - 1}-{village.day - 1}"))
  expect_on_laptop(tab, ".line, .legend p")
}

test "the longest hint of any Valley doesn't push the grid down a laptop's window" {
  set_time_limit(120s)
  tab = open_tab("/?canal=valley-3107")
  tab.set_reduced_motion(true)
  tab.resize(1265, 800)
  grid = tab.bounding_box(css(".hours-grid"))
  while remark(tab).size < 177 {
    expect not tab.is_visible("Next canal")
    tab.click(css(".next"))
    expect tab.bounding_box(css(".hours-grid")) == grid
    expect_on_laptop(tab, ".legend")
  }
}

test "nothing that's done at random breaks the page" {
  set_time_limit(120s)
  tab = open_tab("/?canal=hamlet-1")
  tab.set_frame_rate(4)
  tab.run_random_steps(60)
}
