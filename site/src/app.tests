import test_tabs { css, open_tab }

with test_tabs

test "the map names each reach and each field" {
  tab = open_tab("/")
  expect tab.texts(css(".sign")) == ["A 0/4", "B 0/2", "C 0/2", "D 0/2"]
  expect tab.texts(css(".field")) == ["Amina 0/10", "Idris 0/4", "Leila 0/4"]
}
