// Whole games, from the first screen on.
import test_tabs { css, open_tab, wait }
import ./player { open_clock, open_game, play_through, standing, text_of }

with test_tabs

test "the first clock starts with one oily tooth, and oils every other tooth by itself" {
  tab = open_tab("/")
  expect tab.count(css(".tooth")) == 24 and tab.texts(css(".tooth.oily")) == ["1"]
  wait(10s)
  expect tab.texts(css("#gear-0 .oily")) == ["1", "3", "5", "7", "9", "11", "13"]
  expect tab.texts(css("#gear-1 .oily")) == ["2", "4", "6", "8", "10"]
}

test "the first game in README.md goes just as it's shown" {
  tab = open_tab("/")
  expect text_of(tab, "h2, .count, #par") == "Egg Timer|14|10|1"
  tab.press("f")
  expect standing(tab) == "The oil has stopped spreading.|0|12 of 24"
  expect tab.is_visible(
    "A full cycle would reach none of the 12 dry teeth. Time to slip the clutch."
  )
  expect text_of(tab, ".tally") == "1 of 2"
  tab.key_down("space")
  wait(500ms)
  expect tab.count(css(".wedge.due")) == 2 and tab.is_visible("The clutch is out.")
  wait(900ms)
  expect tab.is_visible("Let go now to slip 1 tooth, and the oil will reach every tooth.")
  tab.key_up("space")
  tab.press("f")
  expect standing(tab) == "Not a squeak!|1|24 of 24"
  expect tab.is_visible("You oiled every tooth in 1 slip. It can't be done in fewer.")
}

test "the Cuckoo Clock's odd gear does all but one slip's work" {
  tab = open_clock("Cuckoo Clock")
  play_through(tab, [])
  expect text_of(tab, ".tally, #oiled") == "6 of 12|33 of 66"
  play_through(tab, [1])
  expect text_of(tab, ".tally, #oiled") == "12 of 12|66 of 66"
}

test "the Orrery can be played in par, and leads on to the Kitchen Clock" {
  set_time_limit(120s)
  tab = open_clock("Orrery")
  play_through(tab, [7, 10, 12, 8])
  expect tab.is_visible("You oiled every tooth in 4 slips. It can't be done in fewer.")
  expect tab.count(css(".tooth.oily")) == 128 and tab.is_focused("Next clock")
  tab.press("enter")
  expect tab.texts(css("h2")) == ["Kitchen Clock"]
}

test "no run of clicks and reloads breaks the page" {
  set_time_limit(120s)
  open_game().run_random_steps(60)
}
