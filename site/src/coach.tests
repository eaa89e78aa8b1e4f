import test_tabs { becomes_true, css, wait }
import ./player {
  choose, hold_for, is_lifted, open_clock, open_game, open_own_clock, play_through, slip_and_skip,
  slips_in, text_of, wait_for_oil,
}

with test_tabs

test "the words and figures follow a game from its first drop to its last" {
  tab = open_game()
  expect text_of(tab, "#slips, #par, #oiled") == "0|1|1 of 24"
  expect tab.has_text(css(".coach p"), "The oil will reach 12 of the 24 teeth.")
  expect tab.attribute(css(".gauge .filled"), "style") == "width: 4%;"
  expect tab.attribute(css(".gauge .due"), "style") == "width: 50%;"
  wait_for_oil(tab)
  expect tab.has_text(css(".coach p"), "none of the 12 dry teeth")
  hold_for(tab, 2)
  expect tab.is_visible("Let go now to slip 2 teeth, and the oil will reach 12 of the 24 teeth.")
  wait(1300ms)
  expect tab.is_visible("Let go now to slip 3 teeth, and the oil will reach every tooth.")
  tab.key_up("space")
  wait_for_oil(tab)
  expect tab.is_visible("You oiled every tooth in 1 slip. It can't be done in fewer.")
  expect text_of(tab, "#slips, #par, #oiled") == "1|1|24 of 24"
}

test "a slip that brings the same pairs back together still counts" {
  tab = open_game()
  play_through(tab, [2])
  expect text_of(tab, "#slips, #oiled") == "1|12 of 24"
  play_through(tab, [1])
  expect tab.is_visible("You oiled every tooth in 2 slips. It can be done in 1.")
}

test "the stop is announced in the very frame that the last tooth within reach is oiled" {
  tab = open_game()
  always(
    () => tab.is_visible("The oil has stopped spreading.") == (tab.count(css(".tooth.oily")) == 12),
    () => wait(6s),
  )
  expect tab.is_visible("The oil has stopped spreading.")
}

test "hints lead to par, and each is forgotten once it's used" {
  tab = open_clock("Alarm Clock")
  tab.press("h")
  expect tab.is_disabled("Hint")
  for (teeth, words) in [(1, "1 tooth"), (2, "2 teeth")] {
    wait_for_oil(tab)
    expect not tab.has_text(css(".coach p"), "Try a slip")
    tab.click("Hint")
    expect tab.is_visible("Try a slip of {words}. You can still make par.")
    play_through(tab, [teeth])
  }

  expect tab.is_visible("You oiled every tooth in 2 slips. It can't be done in fewer.")
}

test "in the Carriage Clock, a slip can double the oil and still lose par" {
  tab = open_clock("Carriage Clock")
  play_through(tab, [1, 3])
  tab.press("h")
  expect text_of(tab, "#oiled") == "40 of 80"
  expect tab.is_visible("Try a slip of 1 tooth. The best from here is 1 over par.")
  tab.press("r")
  expect text_of(tab, "h2, #slips, #oiled") == "Carriage Clock|0|1 of 80"
}

test "the forecast shown in a hold comes true, even on a stuck clutch and with the oil still moving" {
  set_time_limit(120s)
  tab = open_clock("Orrery")

  // At first the oil hasn't come to the clutch gear, so a slip leaves it with one circuit of 16.
  (delay, advice, warning, reach) = each(
    (0ms, "It's too soon to slip: the blue gear is dry. The oil", "Too soon! ", 8),
    (1400ms, "Let it run, and it", "", 16),
  )
  wait(delay)
  expect tab.is_visible("{advice} will reach 8 of the 128 teeth.")
  hold_for(tab, 5)
  expect text_of(tab, ".coach p")
    == "{warning}Let go now to slip 5 teeth, and the oil will reach {reach} of the 128 teeth."
  tab.key_up("space")
  always(
    () => tab.attribute(css(".gauge .due"), "style") == "width: {100 * reach / 128}%;",
    () => wait_for_oil(tab),
  )
  expect text_of(tab, "#slips, #oiled") == "1|{reach} of 128"
}

test "the workshop's hardest train takes five slips, and each does what was forecast" {
  set_time_limit(120s)
  tab = open_own_clock([32; 5])
  wait_for_oil(tab)
  for (teeth, reach) in [(1, 10), (2, 20), (4, 40), (8, 80)] {
    hold_for(tab, teeth)
    expect tab.has_text(css(".coach p"), "will reach {reach} of the 160 teeth.")
    tab.key_up("space")
    wait_for_oil(tab)
    expect text_of(tab, "#oiled") == "{reach} of 160"
  }

  play_through(tab, [16])
  expect tab.is_visible("You oiled every tooth in 5 slips. It can't be done in fewer.")
}

test "a hint only asks for a slip that a worn clutch can make" {
  tab = open_clock("Station Clock")
  for teeth in [3, 4, 6] {
    wait_for_oil(tab)
    tab.click("Hint")
    expect tab.is_visible("Try a slip of {teeth} teeth. You can still make par.")
    play_through(tab, [teeth])
  }

  expect tab.is_visible("You oiled every tooth in 3 slips. It can't be done in fewer.")
}

test "the advice says that it's too soon to slip until a tooth of the blue gear has oil" {
  tab = open_game()
  tab.click("Slow")
  expect tab.has_text(css(".coach p"), "too soon to slip")
  always(
    () => tab.has_text(css(".coach p"), "too soon") == (tab.count(css(".on-clutch .oily")) == 0),
    () => wait(2s),
  )
  expect tab.is_visible("Let it run, and it will reach 12 of the 24 teeth.")
}

test "after a tap, the advice says how far the gear is slipping, and not to let go" {
  set_time_limit(120s)
  tab = open_clock("Orrery")
  wait_for_oil(tab)
  tab.press("space")
  expect becomes_true(1s, () => is_lifted(tab))
  always(
    () => not is_lifted(tab)
      or tab.is_visible("It's slipping 5 teeth, and the oil will reach 16 of the 128 teeth."),
    () => wait_for_oil(tab),
  )
  expect text_of(tab, "#slips, #oiled") == "1|16 of 128"
}

test "a new press brings back the advice to let go, unless the gear has begun to drop" {
  tab = open_clock("Station Clock")
  wait_for_oil(tab)
  tab.press("space")
  expect becomes_true(1s, () => tab.has_text(css(".coach p"), "It's slipping 3 teeth"))
  hold_for(tab, 4)
  tab.set_frame_rate(50)
  wait(300ms)
  tab.key_up("space")
  wait(40ms)
  tab.key_down("space")
  expect tab.has_text(css(".coach p"), "It's slipping 4 teeth")
}

test "the forecast counts a tap's slip before its gear lifts" {
  tab = open_game()
  wait(300ms)
  expect tab.is_visible("Let it run, and it will reach 12 of the 24 teeth.")
  tab.press("space")
  expect tab.is_visible("Let it run, and it will reach every tooth.")
  always(
    () => tab.attribute(css(".gauge .due"), "style") == "width: 100%;",
    () => wait_for_oil(tab),
  )
  expect text_of(tab, "#slips, #oiled") == "1|24 of 24"
}

test "a hint keeps a clutch and its letter on one line" {
  set_time_limit(120s)
  tab = open_clock("Astronomical Clock")
  tab.press("f")
  for (letter, teeth) in slips_in("A5 A6 B4") {
    choose(tab, letter)
    hold_for(tab, teeth)
    tab.press("f")
    tab.key_up("space")
  }

  tab.press("h")
  expect text_of(tab, ".coach p") == "Try a slip of 8 teeth on clutch C. You can still make par."
  for (width, height) in [(1280, 800), (375, 553), (320, 568), (568, 320)] {
    tab.resize(width, height)
    expect tab.bounding_box(css(".coach span", text: "clutch C")).height < 24.0
  }
}

test "on the Ship's Clock, a tap makes the shortest slip allowed, and a hint then makes par" {
  tab = open_clock("Ship's Clock", pace: :steady)
  tab.press("f")
  expect tab.is_visible("It slips at least 3 teeth.") and text_of(tab, "#oiled") == "18 of 72"
  expect tab.is_visible("The oil has stopped spreading.")
  tab.press("space")
  expect becomes_true(1s, () => is_lifted(tab))
  expect tab.is_visible("It's slipping 3 teeth, and the oil will reach 36 of the 72 teeth.")
  tab.press("f")
  tab.press("h")
  expect tab.is_visible("Try a slip of 6 teeth. You can still make par.")
  slip_and_skip(tab, 6)
  expect tab.is_visible("You oiled every tooth in 2 slips. It can't be done in fewer.")
}

test "on the Mantel Clock, two wasted slips show in the hint, the score and the shelf" {
  tab = open_clock("Mantel Clock", pace: :steady)
  tab.press("f")
  for _ in 0..2 { slip_and_skip(tab, 6) }

  tab.press("h")
  expect text_of(tab, "#oiled") == "14 of 84"
  expect tab.is_visible("Try a slip of 1 tooth. The best from here is 2 over par.")
  for (teeth, slips, oiled) in [(1, 3, 28), (2, 4, 56), (2, 5, 84)] {
    slip_and_skip(tab, teeth)
    expect text_of(tab, "#slips, #oiled") == "{slips}|{oiled} of 84"
    expect tab.count(css("#slips.over")) == Int(slips >= 4)
  }

  expect tab.is_visible("You oiled every tooth in 5 slips. It can be done in 3.")
  expect tab.name_of(css(".finish .drops")) == "1 of 3 drops"
  tab.click("Clocks")
  expect text_of(tab, ".tile[aria-current=true] small") == "Par 3, best 5"
}

test "a worn clutch does what its warning says" {
  tab = open_clock("Station Clock")
  expect tab.is_visible("It slips at least 3 teeth, and drops back by itself at 6.")
  wait_for_oil(tab)
  tab.key_down("space")
  wait(200ms)
  expect tab.has_text(css(".coach p"), "slip 3 teeth")
  expect becomes_true(5s, () => tab.has_text(css(".coach p"), "slip 6 teeth"))
  wait(400ms)
  expect not is_lifted(tab)
  wait_for_oil(tab)
  expect text_of(tab, "#slips, #oiled") == "1|20 of 80"
}
