import test_tabs { css, open_tab }
import ./testing/playing { pick }

with test_tabs

test "the tally counts matched gauges and spills" {
  tab = open_tab("/")
  expect tab.texts(css(".tally span")) == ["1 of 3 gauges", "0 spills"]
  pick(tab, "Amina", 8, 9)
  expect tab.texts(css(".tally span")) == ["0 of 3 gauges", "4 spills"]
}
