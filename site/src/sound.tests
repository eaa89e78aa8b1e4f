import test_tabs { wait }
import ./player { open_game, play_through }

test "a game can be played to its chime with the sound on" with test_tabs {
  set_time_limit(120s)
  tab = open_game()
  expect tab.attribute("Sound", "aria-pressed") == "false"
  tab.click("Sound")
  expect tab.attribute("Sound", "aria-pressed") == "true"
  play_through(tab, [1])
  wait(2s)
  expect tab.is_visible("Not a squeak!") and tab.browser_messages().is_empty()
}

test "holding S turns the sound on, and leaves it on" with test_tabs {
  set_time_limit(120s)
  tab = open_game()
  tab.key_down("s")
  tab.key_repeat("s")
  tab.key_up("s")
  expect tab.attribute("Sound", "aria-pressed") == "true"
}
