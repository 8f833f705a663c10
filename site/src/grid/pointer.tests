import test_tabs { css, open_tab }
import ../testing/playing { cell, row }
import ../testing/windows { open_window }

with test_tabs

test "by touch, two taps in a row draw a turn, in place of the one that was there" {
  tab = open_window(:finger, 1280, 800)
  tab.visit("/")
  for hour in [10, 11] { tab.tap(cell("Idris", hour)) }
  expect row(tab, 1) == "....22.." and tab.texts(css(".sum span")) == ["2 × 2h"]
  for hour in [8, 9] { tab.tap(cell("Idris", hour)) }
  expect row(tab, 1) == "..22...." and tab.texts(css(".sum span")) == ["2 × 2h"]
  tab.tap("Undo")
  expect row(tab, 1) == "....22.."
}

test "a touch that's interrupted changes nothing" {
  tab = open_tab("/")
  tab.finger_down(cell("Idris", 8), 10.0, 10.0)
  tab.finger_move(cell("Idris", 9), 10.0, 10.0)
  expect row(tab, 1) == "..22...."
  tab.cancel_touch()
  expect row(tab, 1) == "........"
}

test "a second finger that brushes the grid doesn't throw a drag away" {
  tab = open_tab("/")
  tab.finger_down(cell("Idris", 8), 10.0, 10.0)
  tab.finger_move(cell("Idris", 9), 10.0, 10.0)
  tab.finger_down(cell("Amina", 12), 10.0, 10.0, finger: 2)
  tab.finger_up(finger: 2)
  tab.finger_up()
  expect row(tab, 1) == "..22...." and row(tab, 0) == "........"
}

test "a drag follows only the finger that began it, wherever another one lands" {
  set_time_limit(120s)
  tab = open_tab("/")
  tab.set_reduced_motion(true)
  tab.finger_down(cell("Idris", 8), 10.0, 10.0)
  tab.finger_move(cell("Idris", 9), 10.0, 10.0)
  stray = each(cell("Idris", 13), cell("Leila", 6), cell("Reach A", 9))
  tab.finger_down(stray, 10.0, 10.0, finger: 2)
  tab.finger_move(stray, 12.0, 10.0, finger: 2)
  tab.finger_up(finger: 2)
  expect row(tab, 1) == "..22...." and tab.is_disabled("Undo")
  tab.finger_move(cell("Idris", 11), 10.0, 10.0)
  tab.finger_up()
  tab.reload()
  expect row(tab, 1) == "..1111.." and tab.count(css(".flowing")) == 4
}
