import test_tabs { css, open_tab }

test "the page opens on a map of the sample" with test_tabs {
  tab = open_tab("/")
  expect tab.texts(css(".map .stage")).last() == "Baechu kimchi 1,000 kg"
}
