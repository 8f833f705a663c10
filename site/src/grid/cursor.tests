import test_tabs { css, open_tab }
import ../testing/playing { cell, map_time, row }

with test_tabs

test "the keys alone can draw a turn, mark an hour and clear the turn" {
  tab = open_tab("/")
  tab.focus(cell("Amina", 6))
  for key in ["left", "up", "down", "right", "right", "enter", "right", "enter", "right", "x"] {
    tab.press(key)
  }

  expect row(tab, 1) == "..22...." and tab.count(css("#gate-1-4 .mark-shut")) == 1
  tab.press("delete")
  expect row(tab, 1) == "........"
  tab.press("ctrl+z")
  expect row(tab, 1) == "..22...."
}

test "a capital X or O, as Caps Lock gives, pencils an hour too" {
  tab = open_tab("/")
  tab.press_in(cell("Idris", 8), "X")
  tab.press_in(cell("Idris", 9), "O")
  expect tab.count(css("#gate-1-2 .mark-shut, #gate-1-3 .mark-open")) == 2
}

test "the arrows go on into the reaches, where Enter shows the hour on the map" {
  tab = open_tab("/")
  tab.focus(cell("Leila", 13))
  for key in ["right", "down", "enter"] { tab.press(key) }
  expect tab.is_focused(cell("Reach A", 13)) and map_time(tab) == "13:00"
}
