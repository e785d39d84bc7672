import test_tabs { css, open_tab }

with test_tabs

test "a link chooses the case and the show" {
  tab = open_tab("/?case=7&show=gala")
  expect tab.is_visible("Case no. 7") and tab.is_checked("Gala night")
}

test "a damaged link gives an ordinary case" {
  number = each("", "sausages", "-4", "100000", "99999999999999999999")
  tab = open_tab("/?case={number}&show=brunch")
  expect tab.is_checked("Matinée")
    and tab.texts(css(".case-number")) != ["Case no. {number}".trim()]
  expect tab.count(css(".cast li")) == 4
}
