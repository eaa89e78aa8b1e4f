import test_tabs
import ./player { open_game, play_through, text_of }

with test_tabs

test "a train from the workshop is the one that's played, and leaves no record" {
  tab = open_game()
  tab.click("Workshop")
  expect text_of(tab, ".summary") == "They all share a factor of 10, so par is 4."
  tab.type("Gear 2", "14")
  expect text_of(tab, ".summary") == "They all share a factor of 2, so par is 1."
  tab.click("Wind it up")
  expect text_of(tab, ".count, #par") == "20|14|10|1"
  play_through(tab, [1])
  tab.click("See the shelf")
  expect text_of(tab, ".summary").starts_with("0 of 18") and tab.stored(:local, "records") is none
}

test "gears with no shared factor need no slip" {
  tab = open_game()
  tab.click("Workshop")
  tab.click("Remove one")
  tab.type("Gear 2", "9")
  expect text_of(tab, ".summary") == "No factor divides them all, so the oil needs no help."
  tab.click("Wind it up")
  play_through(tab, [])
  expect text_of(tab, ".tally, .coach p") == "1 of 1|The oil reached every tooth by itself."
}

test "a train has from two gears to five, and a draft outlasts the dialog" {
  tab = open_game()
  tab.click("Workshop")
  tab.click("Remove one")
  expect tab.is_disabled("Remove one")
  for _ in 0..3 { tab.click("Add a gear") }

  expect tab.is_disabled("Add a gear")
  tab.click("Close")
  expect text_of(tab, "h2") == "Egg Timer"
  tab.click("Workshop")
  expect text_of(tab, ".teeth") == "20 teeth|30 teeth|20 teeth|20 teeth|20 teeth"
}

test "Start over keeps a workshop train, the pace and the sound, and a reload forgets them" {
  set_time_limit(120s)
  tab = open_game()
  tab.click("Slow")
  tab.click("Sound")
  tab.click("Workshop")
  tab.click("Add a gear")
  tab.click("Wind it up")
  expect text_of(tab, ".count, #par") == "20|30|10|20|4"
  tab.press("f")
  expect text_of(tab, ".coach strong, #oiled") == "The oil has stopped spreading.|8 of 80"
  tab.click("Start over")
  expect text_of(tab, ".count, #oiled") == "20|30|10|20|1 of 80"
  expect text_of(tab, ".segmented [aria-pressed=true]") == "Slow"
  expect tab.attribute("Sound", "aria-pressed") == "true"
  tab.reload()
  expect text_of(tab, "h2, .segmented [aria-pressed=true]") == "Egg Timer|Steady"
  expect tab.attribute("Sound", "aria-pressed") == "false"
  tab.click("Workshop")
  expect text_of(tab, ".teeth") == "20 teeth|30 teeth|10 teeth"
}
