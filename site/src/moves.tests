import test_tabs { css, open_tab }
import ./testing/playing { cell, pick, row }

with test_tabs

test "undo takes back each change, but not a refusal or a repeat" {
  tab = open_tab("/")
  pick(tab, "Idris", 8, 9)
  pick(tab, "Idris", 8, 9)
  pick(tab, "Idris", 8, 10)
  tab.click("Start over")
  expect row(tab, 1) == "........"
  tab.click("Undo")
  expect row(tab, 1) == "..22...."
  tab.click("Undo")
  expect row(tab, 1) == "........" and tab.is_disabled("Undo")
  tab.click("Redo")
  expect row(tab, 1) == "..22...."
}

test "a half-picked turn doesn't follow the player to a smaller canal" {
  tab = open_tab("/?canal=valley-1")
  tab.click(cell("Tariq", 19))
  tab.click("Spring")
  expect tab.count(css(".gate")) == 3 and tab.count(css(".stroked, .traced")) == 0
}
