import test_tabs { css, wait }
import ./gestures { Gesture, holds, press_at }
import ./player {
  hold_for, is_lifted, open_clock, open_game, play_through, text_of, wait_for_oil, wait_for_slip,
}

with test_tabs

test "the clutch stays out while a key is held, and repeats make no more slips" {
  key = each("space", "enter")
  tab = open_game()
  tab.focus("Hold to slip")
  tab.key_down(key)
  wait(2s)
  tab.key_repeat(key)
  expect is_lifted(tab)
  tab.key_up(key)
  wait(2s)
  expect not is_lifted(tab) and text_of(tab, "#slips") == "1"
}

test "Space works the clutch, and not the button that has the focus" {
  tab = open_game()
  tab.focus("Slow")
  tab.press("space")
  wait(1s)
  expect text_of(tab, "#slips") == "1" and tab.attribute("Fast", "aria-pressed") == "true"
}

test "a mouse's click on the clutch button is one slip" {
  tab = open_game()
  tab.click("Hold to slip")
  wait(2s)
  expect not is_lifted(tab) and text_of(tab, "#slips") == "1"
}

test "a pointer that slides off the button still lets go" {
  set_time_limit(120s)
  tab = open_game()
  Gesture.mouse.begin(tab)
  tab.point_at(css("h1"), 5.0, 5.0)
  wait(1s)
  expect is_lifted(tab)
  Gesture.mouse.end(tab)
  wait(1s)
  expect not is_lifted(tab) and text_of(tab, "#slips") == "1"
}

test "the clutch is held until the last finger goes, even if that one is canceled" {
  set_time_limit(120s)
  tab = open_game(pace: :steady, has_touch: true)
  Gesture.two_fingers.begin(tab)
  tab.finger_up()
  wait(2s)
  expect is_lifted(tab)
  tab.cancel_touch()
  wait(1s)
  expect not is_lifted(tab) and text_of(tab, "#slips") == "1"

  // No click follows a canceled touch, so the next one is a press of its own.
  Gesture.screen_reader.make(tab)
  expect text_of(tab, "#slips") == "2"
}

test "with Space and the mouse both down, the gear slips on until the second is let go" {
  set_time_limit(120s)
  (first, second) = each((Gesture.space, Gesture.mouse), (Gesture.mouse, Gesture.space))
  tab = open_clock("Carriage Clock", pace: :steady)
  tab.press("f")
  Gesture.space.begin(tab)
  Gesture.mouse.begin(tab)
  wait_for_slip(tab, 2)
  first.end(tab)
  wait_for_slip(tab, 4)
  second.end(tab)
  wait_for_oil(tab)
  expect text_of(tab, "#slips, #oiled") == "1|20 of 80"
}

test "leaving the tab lets go of the clutch" {
  tab = open_game()
  hold_for(tab, 1)
  tab.hide()
  tab.show()
  wait(1s)
  expect not is_lifted(tab)
}

test "starting over in the middle of a slip forgets it" {
  tab = open_game()
  hold_for(tab, 2)
  tab.click("Start over")
  expect text_of(tab, "#oiled") == "1 of 24"
  tab.key_repeat("space")
  wait(1s)
  expect not is_lifted(tab)
  tab.key_up("space")
  wait(1s)
  expect text_of(tab, "#slips") == "0"
}

test "a pointer that's held after the clutch drops, or after the win, does nothing more" {
  set_time_limit(120s)
  tab = open_clock("Station Clock")
  play_through(tab, [3, 4])
  Gesture.mouse.begin(tab)
  wait_for_oil(tab)
  Gesture.mouse.end(tab)
  expect text_of(tab, "h2, #slips, #oiled") == "Station Clock|3|80 of 80"

  tab.press("r")
  tab.press("space")
  wait(1s)
  expect text_of(tab, "#slips") == "1"

  Gesture.mouse.make(tab, hold: 3s, rest: 1s)
  expect not is_lifted(tab) and text_of(tab, "#slips") == "2"
}

test "each way of pressing the clutch is one slip, whichever way came before it" {
  set_time_limit(120s)
  first = each(0..holds.size)
  tab = open_clock("Alarm Clock", pace: :steady, has_touch: true)

  // Over all the runs, every two gestures come together in both orders.
  series = holds[first..].flat_map(other => [other, holds[first]])
  for earlier, gesture in series {
    gesture.make(tab)
    expect text_of(tab, "#slips") == "{earlier + 1}" and not is_lifted(tab)
  }
}

test "each way of pressing the clutch is one slip if it's held until a worn clutch has dropped" {
  set_time_limit(120s)
  tab = open_clock("Station Clock", pace: :steady, has_touch: true)
  for gesture in holds {
    tab.press("r")
    gesture.make(tab, hold: 3s)
    wait(500ms)
    expect text_of(tab, "#slips") == "1" and not is_lifted(tab)
  }
}

test "a finger's tap takes no lasting hold, though it rolls a little or lands just off the edge" {
  set_time_limit(120s)
  tab = open_game(pace: :steady, has_touch: true)
  for roll in [5.0, 14.0, 20.0] {
    tab.finger_down("Hold to slip", 40.0, 20.0)
    tab.finger_move("Hold to slip", 40.0 + roll, 20.0)
    tab.finger_up()
    expect tab.is_visible("Hold to slip")
  }

  button = tab.bounding_box("Hold to slip")
  for miss in [1.0, 3.0, 8.0, 14.0] {
    wait(1s)
    tab.press("r")
    press_at(tab, button.x + 100.0, button.y - miss, is_touch: true)
    expect tab.is_visible("Hold to slip")
  }
}
