import test_tabs { css }
import ./playing {
  cell, middle, open_list, open_window, pick, press_at, reach_rows, remark, row, scroll_to,
}

with test_tabs

test "at the foot of the page, a row stays put while a spill's row folds" {
  set_time_limit(120s)
  tab = open_window(:mouse, 800, 1100)
  tab.visit("/?canal=village-2")
  tab.click("Fewer rows")
  pick(tab, "Omar", 12, 12)
  expect tab.texts(css(".sum span, #reach-5-5.clash, .folded"))
    == ["8 × 1h", "Folded: B, D, E and G", "8"]
  scroll_to(tab, css(".guide"), 0.0)
  first = tab.bounding_box(cell("Omar", 10))
  (x, y) = middle(first)
  press_at(tab, :mouse, x, y)
  press_at(tab, :mouse, x + first.width, y)
  expect row(tab, 3) == "....44......" and not remark(tab).starts_with("One end of")
  expect tab.texts(css(".folded")) == ["Folded: B, D, E, F and G"]
}

test "a row stays put while the tally's count of spills changes" {
  set_time_limit(120s)
  tab = open_window(:mouse, 528, 900)
  tab.visit("/?canal=valley-7")
  scroll_to(tab, css(".toolbar"), 0.0)
  pick(tab, "Omar", 14, 14)
  first = tab.bounding_box(cell("Omar", 12))
  (x, y) = middle(first)
  press_at(tab, :mouse, x, y)
  press_at(tab, :mouse, x + 3.0 * first.width, y)
  expect row(tab, 3) == "......3333...." and not remark(tab).starts_with("One end of")
}

test "on a phone, a list's drop stays under the finger while a spill's row folds" {
  set_time_limit(120s)
  tab = open_window(:finger, 390, 800)
  tab.visit("/?canal=village-2")
  tab.tap("Fewer rows")
  for _ in 0..2 { tab.tap(cell("Omar", 12)) }
  open_list(tab, "Omar")
  drop = "Draw 4 × 2h from 9:00"
  scroll_to(tab, drop, 700.0)
  box = tab.bounding_box(drop)
  for _ in 0..2 {
    press_at(tab, :finger, middle(box).0, middle(box).1)
    expect row(tab, 3) == "...44......." and tab.count(css(".clash")) == 0
    expect reach_rows(tab) == "ACH" and tab.bounding_box(drop) == box
  }
}
