import test_tabs { css, open_tab }

with test_tabs

test "the largest canal fits a phone" {
  tab = open_tab("/?canal=valley-1")
  tab.resize(360, 740)
  expect not tab.overflows_horizontally(css("html"))
}

test "nothing that's done at random breaks the page" {
  set_time_limit(120s)
  tab = open_tab("/?canal=hamlet-1")
  tab.set_frame_rate(4)
  tab.run_random_steps(60)
}
