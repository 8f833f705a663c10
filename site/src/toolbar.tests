import test_tabs { css, open_tab }
import ./testing/playing { cell, pick, row }

with test_tabs

test "the tally counts matched gauges and spills" {
  tab = open_tab("/")
  expect tab.texts(css(".tally span")) == ["1 of 3 gauges", "0 spills"]
  pick(tab, "Amina", 8, 9)
  expect tab.texts(css(".tally span")) == ["0 of 3 gauges", "4 spills"]
}

test "pencil marks move no water, rub out, and outlast a reload" {
  tab = open_tab("/")
  tab.click("Shut")
  tab.drag(cell("Idris", 8), cell("Idris", 10))
  tab.click(cell("Idris", 9))
  tab.click("Open")
  tab.click(cell("Idris", 10))
  tab.right_click(cell("Leila", 13))
  tab.reload()
  expect tab.count(css(".mark")) == 3 and tab.count(css(".flowing")) == 0
  expect tab.count(css("#gate-1-2 .mark-shut, #gate-1-4 .mark-open, #gate-2-7 .mark-shut")) == 3
}

test "undo takes back each change, but not a refusal or a repeat" {
  tab = open_tab("/")
  pick(tab, "Idris", 8, 9)
  pick(tab, "Idris", 8, 9)
  pick(tab, "Idris", 8, 10)
  tab.click("Start over")
  expect row(tab, 1) == "........"
  tab.click("Undo")
  expect row(tab, 1) == "..22...."
  tab.click("Undo")
  expect row(tab, 1) == "........" and tab.is_disabled("Undo")
  tab.click("Redo")
  expect row(tab, 1) == "..22...."
}

test "undo reaches neither another puzzle nor another tab's work" {
  (one, other) = (open_tab("/"), open_tab("/"))
  pick(one, "Idris", 8, 9)
  pick(other, "Amina", 9, 13)
  expect one.is_disabled("Undo") and not other.is_disabled("Undo")
  other.click("Next puzzle")
  expect other.is_disabled("Undo")
}

test "Start over can still be undone after another tab has opened a puzzle" {
  (one, other) = (open_tab("/"), open_tab("/?canal=hamlet-1"))
  pick(one, "Idris", 8, 9)
  one.click("Start over")
  other.click("Next puzzle")
  one.click("Undo")
  expect row(one, 1) == "..22...."
}

test "Undo and Redo last until another tab changes this very sheet" {
  set_time_limit(120s)
  (one, other) = (open_tab("/?canal=spring-1"), open_tab("/?canal=spring-2"))
  for hour in [9, 10] { one.press_in(cell("Amina", hour), "x") }
  one.click("Undo")

  is_same_puzzle = each(false, true)
  other.click(if is_same_puzzle { "Previous puzzle" } else { "Next puzzle" })
  keys: List<Text> = each([], ["delete"], ["x"], ["enter", "enter"])
  for key in keys { other.press_in(cell("Idris", 13), key) }

  // Idris has no turn to delete.
  is_changed = is_same_puzzle and not keys.is_empty() and keys != ["delete"]
  expect one.is_disabled("Undo") == is_changed and one.is_disabled("Redo") == is_changed
}
