import test_tabs { css, open_tab, wait }

with test_tabs

test "the first clock starts with one oily tooth, and oils every other tooth by itself" {
  tab = open_tab("/")
  expect tab.count(css(".tooth")) == 24 and tab.texts(css(".tooth.oily")) == ["1"]
  wait(10s)
  expect tab.texts(css("#gear-0 .oily")) == ["1", "3", "5", "7", "9", "11", "13"]
  expect tab.texts(css("#gear-1 .oily")) == ["2", "4", "6", "8", "10"]
}

test "the instructions list the keys, and Space doesn't work the clutch behind them" {
  tab = open_tab("/")
  tab.press("?")
  expect tab.texts(css("dialog dt"))
    == ["Hint", "Start over", "Clocks", "Workshop", "Sound", "How to play"]
  tab.press("space")
  wait(1s)
  expect tab.count(css("dialog")) == 0 and tab.texts(css("#slips")) == ["0"]
}
