// Skipping the wait.
import test_tabs { BrowserTab, becomes_true, css, open_tab, role, wait }
import ./gestures { Gesture }
import ./player {
  choose, hold_for, open_clock, open_game, open_own_clock, reader_click, slip_until_meshed,
  spreading, standing, stopped, text_of, transform, wait_for_slip, won,
}
import ./timing { Pace }

with test_tabs

test "a clock that's won by skipping is scored and saved" {
  tab = open_tab("/")
  tab.press("f")
  expect standing(tab) == "{stopped}|0|12 of 24"
  slip_until_meshed(tab, 1)
  tab.click("Skip")
  expect standing(tab) == "{won}|1|24 of 24" and tab.is_disabled("Skip")
  tab.press("f")
  expect standing(tab) == "{won}|1|24 of 24" and tab.is_focused("Next clock")
  tab.reload()
  expect text_of(tab, "h2") == "Pocket Watch"
  tab.click("Clocks")
  expect text_of(tab, ".summary").starts_with("1 of 18 oiled in par")
}

test "after a skip, a hint can be had, and the train runs at the player's pace" {
  (pace, turn_ms) = each((Pace.slow, 320.0), (Pace.steady, 150.0), (Pace.fast, 45.0))
  tab = open_clock("Cuckoo Clock", pace: pace)
  expect tab.is_enabled("Skip") and tab.is_disabled("Hint")
  tab.click("Skip")
  expect standing(tab) == "{stopped}|0|33 of 66"
    and tab.attribute(pace.label, "aria-pressed") == "true"
  expect tab.is_disabled("Skip") and tab.is_enabled("Hint")
  wait(200ms)
  before = transform(tab, "#gear-0 .wheel")[0]
  wait(500ms)
  degrees = (transform(tab, "#gear-0 .wheel")[0] - before + 360.0) % 360.0
  expect (degrees * 16.0 / 360.0 - 500.0 / turn_ms).abs() < 0.01
}

test "the Astronomical Clock can be skipped through in par, and F leaves its hint alone" {
  set_time_limit(120s)
  tab = open_clock("Astronomical Clock", pace: :steady)
  tab.click("Skip")
  expect standing(tab) == "{stopped}|0|8 of 128"
  for earlier, (letter, teeth, oiled) in [("A", 5, 16), ("A", 6, 32), ("B", 4, 64)] {
    choose(tab, letter)
    slip_until_meshed(tab, teeth)
    tab.click("Skip")
    expect standing(tab) == "{stopped}|{earlier + 1}|{oiled} of 128"
  }

  expect text_of(tab, ".state") == "chosen|spent|pinned"
  tab.click("Hint")
  tab.press("f")
  wait(1s)
  expect tab.is_visible("Try a slip of 8 teeth on clutch C. You can still make par.")
  choose(tab, "C")
  slip_until_meshed(tab, 8)
  tab.click("Skip")
  expect standing(tab) == "{won}|4|128 of 128"
  expect tab.is_visible("You oiled every tooth in 4 slips. It can't be done in fewer.")
}

test "a screen reader's click skips, and keeps the choice of clutch" {
  tab = open_clock("Kitchen Clock")
  choose(tab, "B")
  tab.fire_event(role(:button, "Skip"), "click")
  expect standing(tab) == "{stopped}|0|8 of 64" and text_of(tab, ".on-clutch .letter") == "B"
  slip_until_meshed(tab, 4)
  tab.click("Skip")
  expect standing(tab) == "{stopped}|1|16 of 64"
}

test "a slip that was too soon is still wasted after a skip" {
  tab = open_clock("Orrery", pace: :steady)
  tab.press("space")
  expect becomes_true(5s, () => text_of(tab, "#slips") == "1")
  expect tab.has_text(css(".coach p"), "will reach 8 of the 128 teeth.")
  tab.click("Skip")
  expect standing(tab) == "{stopped}|1|8 of 128"
}

test "the workshop's long waits can be skipped" {
  pair = open_own_clock([32, 31])
  pair.click("Skip")
  expect standing(pair) == "{won}|0|63 of 63"
  expect pair.is_visible("The oil reached every tooth by itself.")
  five = open_own_clock([32, 30, 32, 30, 32])
  five.click("Skip")
  expect standing(five) == "{stopped}|0|78 of 156"
}

test "F does nothing behind a dialog, and a held F skips once" {
  tab = open_clock("Cuckoo Clock", pace: :slow)
  tab.click("How to play")
  expect tab.has_text(css("dialog"), "Press Skip, or F,")
  tab.press("f")
  tab.click("Close")
  wait(1s)
  expect tab.is_visible(spreading)
  tab.key_down("f")
  expect standing(tab) == "{stopped}|0|33 of 66"
  tab.click("Start over")
  for _ in 0..10 {
    tab.key_repeat("f")
    wait(100ms)
  }

  expect tab.is_visible(spreading)
  tab.key_up("f")
  tab.press("f")
  expect tab.is_visible(stopped)
}

// This runs in Chromium, which takes the focus from a button once it's disabled.
fn click_by_mouse(tab: BrowserTab, button: Str) {
  tab.point_at(button, 10.0, 10.0)
  tab.pointer_down()
  tab.pointer_up()
  wait(500ms)
}

test "F does nothing behind a dialog whose focused button has just been disabled" {
  set_time_limit(120s)
  tab = open_clock("Cuckoo Clock", pace: :slow)
  tab.click("Workshop")
  click_by_mouse(tab, "Remove one")
  tab.press("f")
  tab.click("Close")
  expect tab.is_visible(spreading)
}

test "a skip ends a hold on the slip that the advice named, and the next press is heard" {
  set_time_limit(120s)
  hold = each(Gesture.space, :mouse, :screen_reader)
  tab = open_clock("School Clock", pace: :slow)
  tab.press("f")
  choose(tab, "B")
  hold.begin(tab)
  wait_for_slip(tab, 3)
  expect tab.is_visible("Let go now to slip 3 teeth, and the oil will reach 24 of the 72 teeth.")
  tab.press("f")
  if hold == :space { tab.key_repeat("space") }
  always(() => standing(tab) == "{stopped}|1|24 of 72", () => wait(1s))
  expect tab.is_visible("Hold to slip")
  hold.end(tab)
  expect tab.is_visible("Hold to slip") and text_of(tab, ".state") == "chosen|spent"
  reader_click(tab)
  wait_for_slip(tab, 5)
}

test "a skip between a tap and its lift makes that slip, and makes the forecast come true" {
  tab = open_game()
  wait(300ms)
  tab.press("space")
  expect tab.is_visible("Let it run, and it will reach every tooth.")
  tab.press("f")
  expect standing(tab) == "{won}|1|24 of 24"
}

test "once the oil has stopped, F doesn't let go of a press that's waiting to lift" {
  tab = open_game()
  tab.press("f")
  tab.key_down("space")
  tab.press("f")
  wait_for_slip(tab, 2)
}

test "a hint doesn't outlast a skip to the next stop" {
  tab = open_clock("Alarm Clock")
  tab.press("f")
  tab.press("h")
  expect tab.has_text(css(".coach p"), "Try a slip")
  if each(true, false) { tab.press("r") } else { hold_for(tab, 1) }
  tab.press("f")
  expect tab.has_text(css(".coach p"), "A full cycle would reach none")
}

test "the keys work after Skip is disabled under the focus, and a held Enter stays on the win" {
  set_time_limit(120s)
  tab = open_clock("Egg Timer", pace: :slow)
  click_by_mouse(tab, "Skip")
  slip_until_meshed(tab, 1)
  tab.focus("Skip")
  tab.key_down("enter")
  wait(200ms)
  tab.key_repeat("enter")
  tab.key_up("enter")
  expect standing(tab) == "{won}|1|24 of 24"
}
