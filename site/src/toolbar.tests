import test_tabs { css, open_tab }
import ./testing/playing { pick, row }

with test_tabs

test "the tally counts matched gauges and spills" {
  tab = open_tab("/")
  expect tab.texts(css(".tally span")) == ["1 of 3 gauges", "0 spills"]
  pick(tab, "Amina", 8, 9)
  expect tab.texts(css(".tally span")) == ["0 of 3 gauges", "4 spills"]
}

test "undo takes back each change, but not a refusal or a repeat" {
  tab = open_tab("/")
  pick(tab, "Idris", 8, 9)
  pick(tab, "Idris", 8, 9)
  pick(tab, "Idris", 8, 10)
  tab.click("Start over")
  expect row(tab, 1) == "........"
  tab.click("Undo")
  expect row(tab, 1) == "..22...."
  tab.click("Undo")
  expect row(tab, 1) == "........" and tab.is_disabled("Undo")
  tab.click("Redo")
  expect row(tab, 1) == "..22...."
}
