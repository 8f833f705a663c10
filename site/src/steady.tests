import test_tabs { BrowserTab, css }
import ./testing/playing { cell, counts, open_list, pick, reach_rows, remark, row }
import ./testing/scenes { Scene }
import ./testing/windows { Pointer, middle, open_window, press_at, scroll_to }

with test_tabs

test "at the foot of the page, a row stays put while a spill's row folds" {
  set_time_limit(120s)
  tab = open_window(:mouse, 800, 1100)
  tab.visit("/?canal=village-2")
  tab.click("Fewer rows")
  pick(tab, "Omar", 12, 12)
  expect tab.texts(css(".sum span, #reach-5-5.clash, .folded"))
    == ["8 × 1h", "Folded: B, D, E and G", "8"]
  scroll_to(tab, css(".guide"), 0.0)
  first = tab.bounding_box(cell("Omar", 10))
  (x, y) = middle(first)
  press_at(tab, :mouse, x, y)
  press_at(tab, :mouse, x + first.width, y)
  expect row(tab, 3) == "....44......" and not remark(tab).starts_with("One end of")
  expect tab.texts(css(".folded")) == ["Folded: B, D, E, F and G"]
}

test "a row stays put while the tally's count of spills changes" {
  set_time_limit(120s)
  tab = open_window(:mouse, 528, 900)
  tab.visit("/?canal=valley-7")
  scroll_to(tab, css(".toolbar"), 0.0)
  pick(tab, "Omar", 14, 14)
  first = tab.bounding_box(cell("Omar", 12))
  (x, y) = middle(first)
  press_at(tab, :mouse, x, y)
  press_at(tab, :mouse, x + 3.0 * first.width, y)
  expect row(tab, 3) == "......3333...." and not remark(tab).starts_with("One end of")
}

test "on a phone, a list's drop stays under the finger while a spill's row folds" {
  set_time_limit(120s)
  tab = open_window(:finger, 390, 800)
  tab.visit("/?canal=village-2")
  tab.tap("Fewer rows")
  for _ in 0..2 { tab.tap(cell("Omar", 12)) }
  open_list(tab, "Omar")
  drop = "Draw 4 × 2h from 9:00"
  scroll_to(tab, drop, 700.0)
  box = tab.bounding_box(drop)
  for _ in 0..2 {
    press_at(tab, :finger, middle(box).0, middle(box).1)
    expect row(tab, 3) == "...44......." and tab.count(css(".clash")) == 0
    expect reach_rows(tab) == "ACH" and tab.bounding_box(drop) == box
  }
}

// Half picks a turn from a farmer's first hour, and then tries every hour as its other end.
fn expect_steady_row(tab: BrowserTab, pointer: Pointer, gate: Int) {
  line = css(".gate.farmer-{gate}")
  hours = tab.bounding_boxes(css(".gate.farmer-{gate} .cell:not(.early)")).map(middle)
  (box, page) = (tab.bounding_box(line), tab.bounding_box(css(".page")))
  press_at(tab, pointer, hours[0].0, hours[0].1)
  for (x, y) in hours {
    expect tab.bounding_box(line) == box and remark(tab).starts_with("One end of")
    tab.point_at(css(".page"), x - page.x, y - page.y)
  }

  expect tab.bounding_box(line) == box
  tab.press("escape")
}

// A stroke changes the remark, the tally, the rows that are folded and the tracing sentence. What
// the window's top cuts through matters too, since the browser scrolls to keep that still.
test "in any window, however it's scrolled, a row stays put from a turn's first press on" {
  set_time_limit(120s)
  (name, pointer, width, height) = each(
    ("village-2", Pointer.mouse, 800, 1100),
    ("valley-8", Pointer.finger, 360, 1400),
    ("valley-8", Pointer.mouse, 1280, 600),
    ("spring-1", Pointer.finger, 600, 900),
  )
  tab = Scene((name, :rush)).open_in(open_window(pointer, width, height))
  tab.set_reduced_motion(true)
  tab.click("Fewer rows")
  for (target, y) in [(".guide", 0.0), (".remark p", -3.0), (".toolbar", 0.0)] {
    scroll_to(tab, css(target), y)
    expect_steady_row(tab, pointer, tab.count(css(".gate")) - 1)
  }
}

// No puzzle has a longer remark about a spill than this flood's.
test "at any width, the grid begins at the same place on a blank sheet as on a flooded one" {
  set_time_limit(120s)
  pointer = each(Pointer.mouse, Pointer.finger)
  tab = Scene(("valley-1893", :flood(7))).open_in(open_window(pointer, 1280, 800))
  flooded = grid_tops(tab)
  tab.click("Start over")
  expect grid_tops(tab) == flooded
}

fn grid_tops(tab: BrowserTab) -> List<F64> {
  var tops = List<F64>()
  for width in 320..1280 by 10 {
    tab.resize(width, 800)
    tops.push(tab.bounding_box(css(".hours-grid")).y - tab.bounding_box(css(".page")).y)
  }

  tops
}

// The tallest of these windows shows the whole page, so it can't be scrolled either way at first.
test "in any window, each button that's pressed in a list stays where it was" {
  set_time_limit(120s)
  (pointer, width, height) = each(
    (Pointer.finger, 390, 800),
    (Pointer.mouse, 800, 1100),
    (Pointer.finger, 800, 2400),
    (Pointer.mouse, 1280, 500),
  )
  tab = open_window(pointer, width, height)
  tab.set_reduced_motion(true)
  tab.visit("/?canal=spring-1")
  tab.click("Fewer rows")
  pick(tab, "Amina", 9, 13)
  pick(tab, "Leila", 9, 10)
  pick(tab, "Idris", 8, 8)
  open_list(tab, "Idris")

  // Each of these changes something above the list. The last drop solves the puzzle.
  for (label, rows) in [
    ("Draw 2 × 2h from 12:00", "BCD"),
    ("Cross off 2 × 2h from 8:00", "BCD"),
    ("Draw 2 × 2h from 9:00", "ABCD"),
    ("Cross off all 1 × 4h", "ABCD"),
    ("Draw 2 × 2h from 10:00", "BCD"),
  ] {
    tab.focus(cell("Reach C", 9))
    scroll_to(tab, label, 400.0)
    (box, list) = (tab.bounding_box(label), tab.bounding_box(css(".turn-list")))
    press_at(tab, pointer, middle(box).0, middle(box).1)
    expect tab.bounding_box(css(".turn-list")) == list and reach_rows(tab) == rows
  }

  expect tab.is_visible("Next canal") and counts(tab)[1] == 4
}

test "a cleared turn leaves the rows where they were, until you scroll back up" {
  set_time_limit(120s)
  tab = open_window(:mouse, 800, 1100)
  tab.visit("/?canal=village-2")
  tab.click("Fewer rows")
  height = tab.bounding_box(css(".page")).height
  pick(tab, "Omar", 12, 12)
  scroll_to(tab, css(".guide"), 0.0)
  box = tab.bounding_box(css(".gate.farmer-3"))
  tab.click("Clear Omar's turn")
  expect reach_rows(tab) == "ACH" and tab.bounding_box(css(".gate.farmer-3")) == box
  scroll_to(tab, css(".page"), 0.0)
  expect tab.bounding_box(css(".page")).height == height
}
