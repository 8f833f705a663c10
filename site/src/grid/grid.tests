import test_tabs { css, open_tab }

with test_tabs

test "the hours run from 6:00 above both halves of the grid, and a click shows one on the map" {
  tab = open_tab("/")
  hours: List<Text> = ["6:00", "7:00", "8:00", "9:00", "10:00", "11:00", "12:00", "13:00"]
  expect tab.texts(css(".hour")) == hours + hours
  tab.click(css(".hours:first-child .hour", text: "9:00"))
  expect tab.texts(css(".timeline b, .hour.now")) == ["9:00", "9:00", "9:00"]
}
