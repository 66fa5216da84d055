import test_tabs { css, open_tab }

with test_tabs

test "the page opens on the town" {
  tab = open_tab("/")
  expect tab.texts(css("h1")) == ["Market Rounds by Canoe"]
  expect tab.count(css(".trade-sign")) == 6
}
