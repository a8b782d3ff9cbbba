import test_tabs { css, open_tab }

test "each uncle has his load printed on him" with test_tabs {
  expect open_tab("/").texts(css(".uncle .load")) == ["40", "50", "60"]
}
