import test_tabs { css, open_tab, wait }
import ./player { open_game }

with test_tabs

test "the instructions list the keys, and Space doesn't work the clutch behind them" {
  tab = open_tab("/")
  tab.press("?")
  expect tab.texts(css("dialog dt"))
    == ["Skip", "Hint", "Start over", "Clocks", "Workshop", "Sound", "How to play"]
  tab.press("space")
  wait(1s)
  expect tab.count(css("dialog")) == 0 and tab.texts(css("#slips")) == ["0"]
}

test "once a key is down, its repeats change nothing, whatever is clicked meanwhile" {
  set_time_limit(120s)
  keys = Tool.all.map(tool => tool.keys) + ["space", "enter"]
  key = keys[each(0..keys.size)]
  tab = open_game()
  for button in ["Fast", "Start over", "Clocks", "Workshop", "How to play"] {
    tab.focus("Hold to slip")
    tab.key_down(key)
    if tab.is_visible("Close") { tab.click("Close") }
    tab.click(button)
    wait(600ms)
    before = tab.screen()
    tab.key_repeat(key)
    expect tab.screen() == before
    tab.key_up(key)
    expect tab.screen() == before.replace("Let go now to slip", "It's slipping")
    tab.press("escape")
  }
}
