import test_tabs { css, open_tab, wait }

with test_tabs

test "the first clock starts with one oily tooth, and oils every other tooth by itself" {
  tab = open_tab("/")
  expect tab.count(css(".tooth")) == 24 and tab.texts(css(".tooth.oily")) == ["1"]
  wait(10s)
  expect tab.texts(css("#gear-0 .oily")) == ["1", "3", "5", "7", "9", "11", "13"]
  expect tab.texts(css("#gear-1 .oily")) == ["2", "4", "6", "8", "10"]
}
