import test_tabs { BrowserTab, becomes_true, css, wait }
import ./gestures { Gesture, holds }
import ./player {
  hold_for, is_lifted, open_clock, open_game, play_through, reader_click, text_of, wait_for_oil,
  wait_for_slip,
}

with test_tabs

test "the clutch stays out while a key is held, and repeats make no more slips" {
  key = each("space", "enter")
  tab = open_game()
  tab.focus("Hold to slip")
  tab.key_down(key)
  wait(2s)
  tab.key_repeat(key)
  expect is_lifted(tab)
  tab.key_up(key)
  wait(2s)
  expect not is_lifted(tab) and text_of(tab, "#slips") == "1"
}

test "Space works the clutch, and not the button that has the focus" {
  tab = open_game()
  tab.focus("Slow")
  tab.press("space")
  wait(1s)
  expect text_of(tab, "#slips") == "1" and tab.attribute("Fast", "aria-pressed") == "true"
}

test "a click is one slip" {
  tab = open_game()
  tab.click("Hold to slip")
  wait(2s)
  expect not is_lifted(tab) and text_of(tab, "#slips") == "1"
}

test "a pointer that slides off the button still lets go" {
  set_time_limit(120s)
  tab = open_game()
  Gesture.mouse.begin(tab)
  tab.point_at(css("h1"), 5.0, 5.0)
  wait(1s)
  expect is_lifted(tab)
  Gesture.mouse.end(tab)
  wait(1s)
  expect not is_lifted(tab) and text_of(tab, "#slips") == "1"
}

test "the clutch is held until the last finger goes, even if that one is canceled" {
  set_time_limit(120s)
  tab = open_game(pace: :steady, has_touch: true)
  Gesture.two_fingers.begin(tab)
  tab.finger_up()
  wait(2s)
  expect is_lifted(tab)
  tab.cancel_touch()
  wait(1s)
  expect not is_lifted(tab) and text_of(tab, "#slips") == "1"

  // No click follows a canceled touch, so the next one is a press of its own.
  Gesture.screen_reader.make(tab)
  expect text_of(tab, "#slips") == "2"
}

test "with Space and the mouse both down, the gear slips on until the second is let go" {
  set_time_limit(120s)
  (first, second) = each((Gesture.space, Gesture.mouse), (Gesture.mouse, Gesture.space))
  tab = open_clock("Carriage Clock", pace: :steady)
  tab.press("f")
  Gesture.space.begin(tab)
  Gesture.mouse.begin(tab)
  wait_for_slip(tab, 2)
  first.end(tab)
  wait_for_slip(tab, 4)
  second.end(tab)
  wait_for_oil(tab)
  expect text_of(tab, "#slips, #oiled") == "1|20 of 80"
}

test "leaving the tab lets go of the clutch" {
  tab = open_game()
  hold_for(tab, 1)
  tab.hide()
  tab.show()
  wait(1s)
  expect not is_lifted(tab)
}

test "starting over in the middle of a slip forgets it" {
  tab = open_game()
  hold_for(tab, 2)
  tab.click("Start over")
  expect text_of(tab, "#oiled") == "1 of 24"
  tab.key_repeat("space")
  wait(1s)
  expect not is_lifted(tab)
  tab.key_up("space")
  wait(1s)
  expect text_of(tab, "#slips") == "0"
}

test "Slow gives longer to let go, and Fast gives no less than Steady" {
  (pace, teeth) = each(("Slow", 2), ("Steady", 4), ("Fast", 4))
  tab = open_game()
  tab.click(pace)
  tab.key_down("space")
  wait(4500ms)
  expect tab.has_text(css(".coach p"), "slip {teeth} teeth")
}

test "on the quickest clock, letting go 250 ms into a pause is soon enough" {
  set_time_limit(120s)
  tab = open_clock("Grandfather Clock")
  wait_for_oil(tab)
  tab.click("Steady")
  tab.set_frame_rate(60)
  hold_for(tab, 2)

  // The countdown starts to run out as the pause begins.
  while tab.attribute(css(".countdown"), "stroke-dasharray") == "1.000 1" { wait(5ms) }

  wait(250ms)
  tab.key_up("space")
  expect is_lifted(tab)
  always(
    () => not is_lifted(tab) or tab.has_text(css(".coach p"), "slipping 2 teeth"),
    () => wait(1s),
  )
  expect text_of(tab, "#slips") == "1"
}

test "a worn clutch does what its warning says" {
  tab = open_clock("Station Clock")
  expect tab.is_visible("It slips at least 3 teeth, and drops back by itself at 6.")
  wait_for_oil(tab)
  tab.key_down("space")
  wait(200ms)
  expect tab.has_text(css(".coach p"), "slip 3 teeth")
  expect becomes_true(5s, () => tab.has_text(css(".coach p"), "slip 6 teeth"))
  wait(400ms)
  expect not is_lifted(tab)
  wait_for_oil(tab)
  expect text_of(tab, "#slips, #oiled") == "1|20 of 80"
}

test "a screen reader's two clicks are one slip" {
  tab = open_game()

  // Its count of clicks may be 1, as a mouse's is, or 0, as in the click that Shift+Enter makes.
  has_count = each(true, false)
  for (label, slips) in [("Hold to slip", "0"), ("Click to let go", "1")] {
    if has_count { tab.fire_event(label, "click") } else { tab.press_in(label, "shift+enter") }
    wait(2s)
    expect is_lifted(tab) == (slips == "0") and text_of(tab, "#slips") == slips
  }
}

test "a screen reader's click is heard after a finger has slid along the button" {
  set_time_limit(120s)
  tab = open_game(pace: :steady, has_touch: true)
  Gesture.slide.make(tab, hold: 0ms, rest: 1s)
  Gesture.screen_reader.make(tab)
  expect text_of(tab, "#slips") == "2"
}

test "a screen reader's click is heard just after a mouse's" {
  set_time_limit(120s)
  tab = open_game()
  tab.click("Hold to slip")
  wait(200ms)
  reader_click(tab)
  expect tab.is_visible("Click to let go")
}

test "a pointer that's held after the clutch drops, or after the win, does nothing more" {
  set_time_limit(120s)
  tab = open_clock("Station Clock")
  play_through(tab, [3, 4])
  Gesture.mouse.begin(tab)
  wait_for_oil(tab)
  Gesture.mouse.end(tab)
  expect text_of(tab, "h2, #slips, #oiled") == "Station Clock|3|80 of 80"

  tab.press("r")
  tab.press("space")
  wait(1s)
  expect text_of(tab, "#slips") == "1"

  Gesture.mouse.make(tab, hold: 3s, rest: 1s)
  expect not is_lifted(tab) and text_of(tab, "#slips") == "2"
}

test "each way of pressing the clutch is one slip, whichever way came before it" {
  set_time_limit(120s)
  first = each(0..holds.size)
  tab = open_clock("Alarm Clock", pace: :steady, has_touch: true)

  // Over all the runs, every two gestures come together in both orders.
  series = holds[first..].flat_map(other => [other, holds[first]])
  for earlier, gesture in series {
    gesture.make(tab)
    expect text_of(tab, "#slips") == "{earlier + 1}" and not is_lifted(tab)
  }
}

test "each is still one slip if it's held until a worn clutch has dropped" {
  set_time_limit(120s)
  tab = open_clock("Station Clock", pace: :steady, has_touch: true)
  for gesture in holds {
    tab.press("r")
    gesture.make(tab, hold: 3s)
    wait(500ms)
    expect text_of(tab, "#slips") == "1" and not is_lifted(tab)
  }
}

test "however a hold ends, a click that comes at once takes hold" {
  set_time_limit(120s)
  tab = open_game(pace: :steady, has_touch: true)
  var swallowers = List<Gesture>()
  for gesture in holds {
    gesture.make(tab, rest: 0ms)
    expect tab.is_visible("Hold to slip")
    reader_click(tab)
    if not tab.is_visible("Click to let go") { swallowers.push(gesture) }
    tab.press("r")
    wait(1s)
  }

  expect swallowers == []
}

test "a click is heard just where a finger has slid to, or the other mouse button was pressed" {
  set_time_limit(120s)
  tab = open_game(pace: :steady, has_touch: true)
  button = tab.bounding_box("Hold to slip")
  if each(true, false) {
    tab.finger_down("Hold to slip", 40.0, 20.0)
    tab.finger_move("Hold to slip", button.width / 2.0, button.height / 2.0)
    tab.finger_up()
  } else {
    tab.right_click("Hold to slip")
  }

  reader_click(tab)
  expect tab.is_visible("Click to let go")
}

test "a finger's tap takes no lasting hold, though it rolls a little or lands just off the edge" {
  set_time_limit(120s)
  tab = open_game(pace: :steady, has_touch: true)
  for roll in [5.0, 14.0, 20.0] {
    tab.finger_down("Hold to slip", 40.0, 20.0)
    tab.finger_move("Hold to slip", 40.0 + roll, 20.0)
    tab.finger_up()
    expect tab.is_visible("Hold to slip")
  }

  button = tab.bounding_box("Hold to slip")
  for miss in [1.0, 3.0, 8.0, 14.0] {
    wait(1s)
    tab.press("r")
    press_at(tab, button.x + 100.0, button.y - miss, is_touch: true)
    expect tab.is_visible("Hold to slip")
  }
}

test "a double click on Next clock doesn't slip the new clock's clutch" {
  set_time_limit(120s)
  tab = open_game()
  play_through(tab, [1])
  tab.point_at("Next clock", 50.0, 20.0)
  tab.double_click("Next clock")
  wait(1s)
  expect text_of(tab, "h2, #slips") == "Pocket Watch|0"
}

// Presses whatever is at this point of the window.
fn press_at(tab: BrowserTab, x: F64, y: F64, is_touch: Bool = false) {
  surface = css(if tab.count(css("dialog")) == 1 { "dialog" } else { "body" })
  corner = tab.bounding_box(surface)
  if is_touch {
    tab.finger_down(surface, x - corner.x, y - corner.y)
    tab.finger_up()
  } else {
    tab.point_at(surface, x - corner.x, y - corner.y)
    tab.pointer_down()
    tab.pointer_up()
  }
}

type Cover = next_clock | shelf_tile | backdrop

test "whatever is in the button's place, a double press there isn't a slip, and the next press is" {
  set_time_limit(120s)
  cover = Cover.all[each(0..Cover.all.size)]
  is_touch = each(true, false)
  tab = open_game(size: (390, 760))
  button = tab.bounding_box("Hold to slip")
  match cover {
    :next_clock => play_through(tab, [1])
    :shelf_tile => tab.click("Clocks")
    :backdrop => tab.click("Workshop")
  }

  wait(1s)
  for (presses, slips) in [(2, "0"), (1, "1")] {
    for i in 0..presses {
      press_at(tab, button.x + 230.0 + 6.0 * F64(i), button.y + 20.0, is_touch: is_touch)
      wait(200ms)
    }

    wait(1s)
    expect tab.count(css("dialog")) == 0 and text_of(tab, "#slips") == slips
  }
}

test "a press counts though it comes just after one that missed the button" {
  set_time_limit(120s)
  tab = open_game()
  button = tab.bounding_box("Hold to slip")
  misses = [(40.0, -3.0), (40.0, button.height + 3.0), (-3.0, 30.0), (button.width + 3.0, 30.0)]
  for earlier, (x, y) in misses {
    press_at(tab, button.x + x, button.y + y)
    Gesture.mouse.make(tab)
    expect text_of(tab, "#slips") == "{earlier + 1}"
  }
}

test "a Space that's still held as the shelf opens doesn't close it" {
  tab = open_game()
  hold_for(tab, 1)
  tab.click("Clocks")
  tab.key_repeat("space")
  tab.key_up("space")
  expect tab.count(css("dialog")) == 1
}
