import test_tabs { css, open_tab }

test "the page draws the whole troupe" with test_tabs {
  expect open_tab("/").count(css(".likeness")) == 22
}
