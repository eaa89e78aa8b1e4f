import test_tabs { css, wait }
import ./gestures { Gesture, press_at }
import ./player { open_game, play_through, text_of }

with test_tabs

test "a double click on Next clock doesn't slip the new clock's clutch" {
  set_time_limit(120s)
  tab = open_game()
  play_through(tab, [1])
  tab.point_at("Next clock", 50.0, 20.0)
  tab.double_click("Next clock")
  wait(1s)
  expect text_of(tab, "h2, #slips") == "Pocket Watch|0"
}

type Cover = next_clock | shelf_tile | backdrop

test "whatever is in the button's place, a double press there isn't a slip, and the next press is" {
  set_time_limit(120s)
  cover = Cover.all[each(0..Cover.all.size)]
  is_touch = each(true, false)
  tab = open_game(size: (390, 760))
  button = tab.bounding_box("Hold to slip")
  match cover {
    :next_clock => play_through(tab, [1])
    :shelf_tile => tab.click("Clocks")
    :backdrop => tab.click("Workshop")
  }

  wait(1s)
  for (presses, slips) in [(2, "0"), (1, "1")] {
    for i in 0..presses {
      press_at(tab, button.x + 230.0 + 6.0 * F64(i), button.y + 20.0, is_touch: is_touch)
      wait(200ms)
    }

    wait(1s)
    expect tab.count(css("dialog")) == 0 and text_of(tab, "#slips") == slips
  }
}

test "a press counts though it comes just after one that missed the button" {
  set_time_limit(120s)
  tab = open_game()
  button = tab.bounding_box("Hold to slip")
  misses = [(40.0, -3.0), (40.0, button.height + 3.0), (-3.0, 30.0), (button.width + 3.0, 30.0)]
  for earlier, (x, y) in misses {
    press_at(tab, button.x + x, button.y + y)
    Gesture.mouse.make(tab)
    expect text_of(tab, "#slips") == "{earlier + 1}"
  }
}
