import test_tabs { css, open_tab }

test "every slab in the yard is drawn" with test_tabs {
  tab = open_tab("/")
  expect tab.count(css(".slab-picture")) == 54
}
