import test_tabs { css, open_tab }

with test_tabs

test "the page opens on two empty palaces" {
  tab = open_tab("/")
  expect tab.texts(css(".realm h2")) == ["Queen Adelaide (you)", "Queen Philippa"]
  expect tab.count(css(".floor")) == 2 and tab.count(css(".display")) == 0
}
