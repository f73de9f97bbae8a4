import test_tabs { css, open_tab }

with test_tabs

test "Monday's shops are drawn with their signs" {
  tab = open_tab("/")
  expect tab.texts(css(".shop-sign")) == ["SHOES", "CAKE", "SHOES"]
}
