import test_tabs { css, wait }
import ./player { hold_for, open_game, play_through, text_of }

with test_tabs

test "fewer slips earn more drops, and the shelf keeps the fewest" {
  tab = open_game()
  for (wasted, drops) in [(2, 1), (0, 3), (1, 2)] {
    play_through(tab, List.filled(wasted, 2) + [1])
    expect tab.count(css(".finish .earned")) == drops
    tab.click("Start over")
  }

  tab.reload()
  tab.click("Clocks")
  expect tab.texts(css(".tile small"))[..2] == ["Par 1, best 1", "Par 2"]
  expect tab.count(css(".tile .earned")) == 3
  expect text_of(tab, ".summary").starts_with("1 of 18 oiled in par.")
}

test "opening the shelf stops the clock and lets go of the clutch" {
  tab = open_game()
  hold_for(tab, 1)
  tab.click("Clocks")
  oiled = text_of(tab, "#oiled")
  tab.key_up("space")
  wait(5s)
  expect text_of(tab, "#oiled") == oiled
  tab.press("escape")
  wait(3s)
  expect text_of(tab, "#slips") == "1" and text_of(tab, "#oiled") != oiled
}

test "a Space that's still held as the shelf opens doesn't close it" {
  tab = open_game()
  hold_for(tab, 1)
  tab.click("Clocks")
  tab.key_repeat("space")
  tab.key_up("space")
  expect tab.count(css("dialog")) == 1
}
