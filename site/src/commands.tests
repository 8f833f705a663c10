import test_tabs { css, open_tab, wait }
import ./testing/playing { cell, map_time, open_list, remark, row }

with test_tabs

test "the number keys choose what Enter draws, and O pencils an hour open" {
  tab = open_tab("/")
  tab.focus(cell("Idris", 8))
  for key in ["2", "enter", "right", "3", "enter", "right", "o", "right"] { tab.press(key) }
  expect tab.count(css("#gate-1-2 .mark-shut, #gate-1-3 .mark-open, #gate-1-4 .mark-open")) == 3
  for key in ["1", "enter", "right", "enter"] { tab.press(key) }
  expect row(tab, 1) == ".....22." and tab.count(css(".mark")) == 3
  tab.press("ctrl+z")
  expect row(tab, 1) == "........"
  tab.press("ctrl+shift+z")
  expect row(tab, 1) == ".....22."
}

test "P runs the day, and pauses it with each parcel in the middle of its reach" {
  tab = open_tab("/")
  tab.set_frame_rate(10)
  tab.focus(cell("Leila", 10))
  for key in ["enter", "enter"] { tab.press(key) }
  tab.type("Hour on the map", "0")
  tab.press("p")
  wait(1.4s)
  expect tab.is_visible("Pause") and map_time(tab) == "8:00"
  expect tab.attribute(css(".parcel"), "transform") != "translate(0.0 96.5)"
  tab.press("p")
  wait(2s)
  expect tab.attribute(css(".parcel"), "transform") == "translate(0.0 96.5)"
}

test "Escape drops a half-picked turn, then puts the hint away, and then closes the list" {
  tab = open_tab("/")
  open_list(tab, "Idris")
  for target in ["Hint", cell("Leila", 9)] { tab.click(target) }
  expect remark(tab).starts_with("One end of Leila's turn")
  tab.press("escape")
  expect remark(tab).starts_with("Look at Amina.")
  tab.press("escape")
  expect tab.is_visible("Hint") and tab.is_visible("Idris's possible turns")
  tab.press("escape")
  expect tab.count(css(".turn-list, .flowing")) == 0
}

test "Escape drops a turn that's half picked" {
  tab = open_tab("/")
  tab.focus(cell("Idris", 8))
  for key in ["enter", "right"] { tab.press(key) }
  expect row(tab, 1) == "..22...."
  tab.press("escape")
  expect row(tab, 1) == "........"
}
