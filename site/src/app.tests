import test_tabs { css, open_tab }

with test_tabs

test "the train waits short of the switch" {
  tab = open_tab("/")
  expect tab.texts(css(".wagon")) == ["3", "1", "4", "2"]
}
