import test_tabs { css, wait }
import ./player { hold_for, is_lifted, open_clock, open_game, play_through, text_of }

with test_tabs

test "a finished clock leads to the next, and a reload picks up there" {
  tab = open_game()
  play_through(tab, [1])
  expect tab.is_focused("Next clock")
  tab.press("space")
  wait(100ms)
  expect text_of(tab, "h2, #slips, #par") == "Pocket Watch|0|2" and not is_lifted(tab)
  tab.reload()
  expect text_of(tab, "h2") == "Pocket Watch"
}

test "fewer slips earn more drops, and the shelf keeps the fewest" {
  tab = open_game()
  for (wasted, drops) in [(2, 1), (0, 3), (1, 2)] {
    play_through(tab, List.filled(wasted, 2) + [1])
    expect tab.count(css(".finish .earned")) == drops
    tab.click("Start over")
  }

  tab.reload()
  tab.click("Clocks")
  expect tab.texts(css(".tile small"))[..2] == ["Par 1, best 1", "Par 2"]
  expect tab.count(css(".tile .earned")) == 3
  expect text_of(tab, ".summary").starts_with("1 of 18 oiled in par.")
}

test "opening the shelf stops the clock and lets go of the clutch" {
  tab = open_game()
  hold_for(tab, 1)
  tab.click("Clocks")
  oiled = text_of(tab, "#oiled")
  tab.key_up("space")
  wait(5s)
  expect text_of(tab, "#oiled") == oiled
  tab.press("escape")
  wait(3s)
  expect text_of(tab, "#slips") == "1" and text_of(tab, "#oiled") != oiled
}

test "the Cuckoo Clock's odd gear does all but one slip's work" {
  tab = open_clock("Cuckoo Clock")
  play_through(tab, [])
  expect text_of(tab, ".tally, #oiled") == "6 of 12|33 of 66"
  play_through(tab, [1])
  expect text_of(tab, ".tally, #oiled") == "12 of 12|66 of 66"
}

test "records that can't be read are passed over" {
  tab = open_game()
  tab.store(:local, "records", `{"fewest_slips": {"Egg Timer": -4}}`)
  tab.reload()
  expect text_of(tab, "h2") == "Egg Timer"
}

test "a score that can't be read leaves the others on the shelf, through the next save too" {
  set_time_limit(120s)
  bad = each("-4", `"two"`)
  tab = open_game()
  scores = `"Egg Timer": 1, "Pocket Watch": 2, "Alarm Clock": ` + bad
  tab.store(:local, "records", `{"fewest_slips": {` + scores + "}}")
  tab.reload()
  expect text_of(tab, "h2") == "Alarm Clock"
  tab.click("Clocks")
  expect text_of(tab, ".summary").starts_with("2 of 18 oiled in par.")
  tab.press("escape")
  play_through(tab, [2, 1])
  tab.reload()
  tab.click("Clocks")
  expect text_of(tab, ".summary").starts_with("3 of 18 oiled in par.")
}

test "with par saved for the first twelve clocks, the page opens on the Kitchen Clock" {
  tab = open_game()
  scores = `"Egg Timer": 1, "Pocket Watch": 2, "Alarm Clock": 2, "Cuckoo Clock": 1, `
    + `"Mantel Clock": 3, "Ship's Clock": 2, "Calendar Clock": 3, "Carriage Clock": 3, `
    + `"Station Clock": 3, "Grandfather Clock": 4, "Tower Clock": 4, "Orrery": 4`
  tab.store(:local, "records", `{"fewest_slips": {` + scores + "}}")
  tab.reload()
  expect text_of(tab, "h2") == "Kitchen Clock"
  tab.click("Clocks")
  expect text_of(tab, ".summary").starts_with("12 of 18 oiled in par.")
}
