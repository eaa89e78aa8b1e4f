import test_tabs { css, wait }
import ./player { hold_for, is_lifted, open_clock, open_game, play_through, text_of, wait_for_oil }

with test_tabs

test "a finished clock leads to the next, and a reload picks up there" {
  tab = open_game()
  play_through(tab, [1])
  expect tab.is_focused("Next clock")
  tab.press("space")
  wait(100ms)
  expect text_of(tab, "h2, #slips, #par") == "Pocket Watch|0|2" and not is_lifted(tab)
  tab.reload()
  expect text_of(tab, "h2") == "Pocket Watch"
}

test "Slow gives longer to let go, and Fast gives no less than Steady" {
  (pace, teeth) = each(("Slow", 2), ("Steady", 4), ("Fast", 4))
  tab = open_game()
  tab.click(pace)
  tab.key_down("space")
  wait(4500ms)
  expect tab.has_text(css(".coach p"), "slip {teeth} teeth")
}

test "on the quickest clock, letting go 250 ms into a pause is soon enough" {
  set_time_limit(120s)
  tab = open_clock("Grandfather Clock")
  wait_for_oil(tab)
  tab.click("Steady")
  tab.set_frame_rate(60)
  hold_for(tab, 2)

  // The countdown starts to run out as the pause begins.
  while tab.attribute(css(".countdown"), "stroke-dasharray") == "1.000 1" { wait(5ms) }

  wait(250ms)
  tab.key_up("space")
  expect is_lifted(tab)
  always(
    () => not is_lifted(tab) or tab.has_text(css(".coach p"), "slipping 2 teeth"),
    () => wait(1s),
  )
  expect text_of(tab, "#slips") == "1"
}
