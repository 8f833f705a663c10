import test_tabs { css, open_tab }
import ./testing/windows { open_window }

with test_tabs

test "the controls are explained in a dialog" {
  tab = open_tab("/")
  tab.click("Controls")
  expect tab.is_visible("Run or pause the day")
  tab.click("Close")
  expect not tab.is_visible("Run or pause the day")
}

test "the dialog explains the lists, and opens at its top on a phone" {
  tab = open_window(:mouse, 390, 700)
  tab.visit("/")
  tab.click("Controls")
  expect tab.has_text(css("dialog"), "Press the count to open it")
  expect tab.bounding_box(css("dialog h2")).y >= 0.0
}

test "the ? button explains the switch" {
  tab = open_tab("/")
  tab.click("Controls")
  expect tab.has_text(css("dialog"), "Fewer rows folds away the reaches that have no gauge")
}
