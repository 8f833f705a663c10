import test_tabs { css, open_tab }
import ../testing/playing { cell, map_time, row }
import ../testing/windows { open_window }

with test_tabs

test "the keys alone can draw a turn, mark an hour and clear the turn" {
  tab = open_tab("/")
  tab.focus(cell("Amina", 6))
  for key in ["left", "up", "down", "right", "right", "enter", "right", "enter", "right", "x"] {
    tab.press(key)
  }

  expect row(tab, 1) == "..22...." and tab.count(css("#gate-1-4 .mark-shut")) == 1
  tab.press("delete")
  expect row(tab, 1) == "........"
  tab.press("ctrl+z")
  expect row(tab, 1) == "..22...."
}

test "a capital X or O, as Caps Lock gives, pencils an hour too" {
  tab = open_tab("/")
  tab.press_in(cell("Idris", 8), "X")
  tab.press_in(cell("Idris", 9), "O")
  expect tab.count(css("#gate-1-2 .mark-shut, #gate-1-3 .mark-open")) == 2
}

test "the arrows go on into the reaches, where Enter shows the hour on the map" {
  tab = open_tab("/")
  tab.focus(cell("Leila", 13))
  for key in ["right", "down", "enter"] { tab.press(key) }
  expect tab.is_focused(cell("Reach A", 13)) and map_time(tab) == "13:00"
}

test "Escape drops a turn that's half picked" {
  tab = open_tab("/")
  tab.focus(cell("Idris", 8))
  for key in ["enter", "right"] { tab.press(key) }
  expect row(tab, 1) == "..22...."
  tab.press("escape")
  expect row(tab, 1) == "........"
}

test "the controls are explained in a dialog" {
  tab = open_tab("/")
  tab.click("Controls")
  expect tab.is_visible("Run or pause the day")
  tab.click("Close")
  expect not tab.is_visible("Run or pause the day")
}

test "the dialog explains the lists, and opens at its top on a phone" {
  tab = open_window(:mouse, 390, 700)
  tab.visit("/")
  tab.click("Controls")
  expect tab.has_text(css("dialog"), "Press the count to open it")
  expect tab.bounding_box(css("dialog h2")).y >= 0.0
}
