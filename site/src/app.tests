import test_tabs { css, open_tab }

with test_tabs

test "the week opens with four bunches on the shelves" {
  tab = open_tab("/")
  expect tab.count(css(".shelved")) == 4
  expect tab.count(css(".shelved[data-stage=green]")) == 2
}
