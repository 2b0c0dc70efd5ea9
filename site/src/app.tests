import test_tabs { css, open_tab }

test "the whole catalog is shown" with test_tabs {
  expect open_tab("/").count(css(".gift-picture")) == 20
}
