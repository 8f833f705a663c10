import test_tabs { css, open_tab }
import ./testing/playing { cell, pick, remark, row }

with test_tabs

test "two clicks open a gate, and a new turn replaces the old" {
  tab = open_tab("/")
  tab.click(cell("Idris", 11))
  expect remark(tab) == "One end of Idris's turn is the hour from 11:00. Now pick the other end."
  tab.click(cell("Idris", 8))
  expect row(tab, 1) == "..1111.." and tab.texts(css(".sum span")) == ["1 × 4h"]
  pick(tab, "Idris", 11, 12)
  expect row(tab, 1) == ".....22."
  expect remark(tab) == "Nothing spills so far. 2 farmers are still waiting for a turn."
  tab.click("Clear Idris's turn")
  expect row(tab, 1) == "........"
}

test "a drag draws a turn, and then slides it and stretches it" {
  tab = open_tab("/")
  tab.drag(cell("Idris", 8), cell("Idris", 9))
  expect row(tab, 1) == "..22...."
  tab.drag(cell("Idris", 9), cell("Idris", 12))
  expect row(tab, 1) == ".....22."
  tab.point_at(cell("Idris", 11), 5.0, 15.0)
  tab.pointer_down()
  tab.point_at(cell("Idris", 9), 5.0, 15.0)
  tab.pointer_up()
  expect row(tab, 1) == "...1111."
}

test "an uneven or early turn is refused with a reason, and the old one stays" {
  tab = open_tab("/")
  pick(tab, "Amina", 8, 12)
  pick(tab, "Amina", 9, 11)
  expect remark(tab)
    == "Amina's share of 10 doesn't split evenly over 3 hours. It splits over 1, 2 or 5."
  expect row(tab, 0) == "..22222."
  tab.click(cell("Leila", 8))
  expect remark(tab) == "Water takes 3 hours to get to Leila, so that gate can't open before 9:00."
}

test "a turn that's left half picked is dropped for one in another row" {
  tab = open_tab("/")
  tab.click(cell("Amina", 8))
  pick(tab, "Idris", 9, 10)
  expect row(tab, 0) == "........" and row(tab, 1) == "...22..."
}

test "pencil marks move no water, rub out, and outlast a reload" {
  tab = open_tab("/")
  tab.click("Shut")
  tab.drag(cell("Idris", 8), cell("Idris", 10))
  tab.click(cell("Idris", 9))
  tab.click("Open")
  tab.click(cell("Idris", 10))
  tab.right_click(cell("Leila", 13))
  tab.reload()
  expect tab.count(css(".mark")) == 3 and tab.count(css(".flowing")) == 0
  expect tab.count(css("#gate-1-2 .mark-shut, #gate-1-4 .mark-open, #gate-2-7 .mark-shut")) == 3
}
