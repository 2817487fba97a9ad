import test_tabs { css, open_tab, wait }

test "the first visit shows a shortlist" with test_tabs {
  tab = open_tab("/")
  wait(1s)
  expect tab.count(css(".offer")) > 2
}
