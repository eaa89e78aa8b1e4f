import test_tabs { BrowserTab, becomes_true, css, wait }
import ./player {
  choose, hold_for, is_lifted, open_clock, play_clutches, reader_click, slip, text_of, wait_for_oil,
  wait_for_slip,
}

with test_tabs

// The letter on the blue gear, which the buttons and a screen reader have to agree with.
fn chosen(tab: BrowserTab) -> Text {
  blue = text_of(tab, ".on-clutch .letter")
  expect text_of(tab, ".choice[aria-pressed=true] b") == blue
  expect text_of(tab, ".chooser [role=status]") == "Clutch {blue} is chosen."
  blue
}

fn click_gear(tab: BrowserTab, gear: Int) { tab.click(css("#gear-{gear} .target")) }

test "on the Kitchen Clock, choosing does nothing in a slip, and costs nothing after it" {
  set_time_limit(120s)
  tab = open_clock("Kitchen Clock")
  wait_for_oil(tab)
  expect text_of(tab, "#par, #oiled") == "3|8 of 64" and chosen(tab) == "A"
  hold_for(tab, 1)
  tab.press("right")
  tab.key_up("space")
  wait_for_oil(tab)
  expect chosen(tab) == "A" and text_of(tab, "#oiled") == "16 of 64"
  expect play_clutches(tab, "A2") == [32]
  tab.press("right")
  expect chosen(tab) == "B" and text_of(tab, "#slips") == "2"
  slip(tab, 4)
  expect text_of(tab, "#slips, #oiled") == "3|64 of 64"
  expect chosen(tab) == "B" and text_of(tab, "#choose-B .state") == "chosen"
}

test "on the School Clock, a spent clutch can't be chosen until the game starts over" {
  set_time_limit(120s)
  tab = open_clock("School Clock")
  wait_for_oil(tab)
  expect text_of(tab, "#par, #oiled") == "3|12 of 72"
  expect play_clutches(tab, "A5 B2") == [24, 48]
  expect chosen(tab) == "A" and tab.is_visible("Clutch B, 2 to 4 teeth, spent")
  expect text_of(tab, ".state, .spent .letter") == "B|chosen|spent"
  tab.fire_event(css("#choose-B"), "click")
  expect chosen(tab) == "A"
  click_gear(tab, 3)
  expect chosen(tab) == "A"
  for key in ["left", "right"] {
    tab.press(key)
    expect chosen(tab) == "A"
  }

  tab.click("Hint")
  expect tab.is_visible("Try a slip of 5 teeth on clutch A. The best from here is 1 over par.")
  expect play_clutches(tab, "A5 A5") == [60, 72] and text_of(tab, "#slips") == "4"
  tab.click("Start over")
  wait_for_oil(tab)
  expect play_clutches(tab, "A5 B3 A5") == [24, 48, 72]
  expect tab.is_visible("You oiled every tooth in 3 slips. It can't be done in fewer.")
}

test "a pinned gear drops out of a long hold, and A stays in until the next tap" {
  set_time_limit(120s)
  tab = open_clock("School Clock")
  wait_for_oil(tab)
  choose(tab, "B")
  hold_for(tab, 4)
  wait_for_oil(tab)
  always(() => not is_lifted(tab), () => wait(2s))
  expect text_of(tab, "#slips, #oiled") == "1|24 of 72" and chosen(tab) == "A"
  expect tab.is_focused(css("#choose-B"))
  tab.key_up("space")
  tab.press("space")
  expect becomes_true(1s, () => tab.has_text(css(".coach p"), "slipping 5 teeth"))
  wait_for_oil(tab)
  expect text_of(tab, "#slips, #oiled") == "2|48 of 72"
}

test "a tap as a pinned gear drops slips A, and the pinned gear doesn't lift again" {
  set_time_limit(120s)
  tab = open_clock("School Clock")
  wait_for_oil(tab)
  home = tab.attribute(css("#gear-3"), "transform")
  choose(tab, "B")
  hold_for(tab, 4)
  tab.set_frame_rate(50)
  expect becomes_true(1s, () => tab.has_text(css(".coach p"), "slipping 4 teeth"))
  tab.key_up("space")
  tab.press("space")
  expect chosen(tab) == "B" and is_lifted(tab)
  wait(120ms)
  tab.set_frame_rate(10)
  always(
    () => tab.attribute(css("#gear-3"), "transform") == home,
    () => {
      expect becomes_true(1s, () => tab.has_text(css(".coach p"), "slipping 5 teeth"))
      expect chosen(tab) == "A"
      wait_for_oil(tab)
    },
  )
  expect text_of(tab, "#slips") == "2"
}

test "on the Bracket Clock, a click on a gear brings up its own chart" {
  set_time_limit(120s)
  tab = open_clock("Bracket Clock")
  wait_for_oil(tab)
  expect text_of(tab, "#par, #oiled") == "3|11 of 88" and text_of(tab, ".tally") == "1 of 8"
  click_gear(tab, 3)
  expect text_of(tab, ".tally, #slips, #oiled") == "2 of 16|0|11 of 88" and chosen(tab) == "B"
  expect text_of(tab, ".key.inner, .key.outer") == "Clutch gear, 16|Its neighbor, 32"
  expect text_of(tab, ".limits") == "A 1–3 teeth|B any length"
  hold_for(tab, 12)
  expect tab.is_visible("Let go now to slip 12 teeth, and the oil will reach 22 of the 88 teeth.")
  tab.key_up("space")
  wait_for_oil(tab)
  expect text_of(tab, "#oiled") == "22 of 88" and play_clutches(tab, "A1 A2") == [44, 88]
}

test "the Lantern Clock can be oiled in par" {
  set_time_limit(120s)
  tab = open_clock("Lantern Clock")
  wait_for_oil(tab)
  expect text_of(tab, "#par, #oiled") == "4|8 of 96"
  expect play_clutches(tab, "A2 A3 B6 A2") == [16, 32, 64, 96]
}

test "the Regulator can be oiled in par by a screen reader's clicks alone" {
  set_time_limit(120s)
  tab = open_clock("Regulator")
  wait_for_oil(tab)
  expect text_of(tab, "#par, #oiled") == "4|9 of 135"
  for (button, teeth, oiled) in [
    ("Clutch C, 4 to 6 teeth, pinned", 4, 18),
    ("Clutch A, 1 to 2 teeth", 1, 36),
    ("Clutch A, 1 to 2 teeth", 2, 72),
    ("Clutch B, 3 to 7 teeth, pinned", 7, 135),
  ] {
    tab.fire_event(button, "click")
    expect tab.attribute(css("#clutch"), "aria-description") == "Clutch {chosen(tab)}"
    reader_click(tab)
    wait_for_slip(tab, teeth)
    reader_click(tab)
    wait_for_oil(tab)
    expect text_of(tab, "#oiled") == "{oiled} of 135"
  }

  expect tab.is_visible("You oiled every tooth in 4 slips. It can't be done in fewer.")
}

test "on the Astronomical Clock, a hint reckons with the pins, and stays while the player chooses" {
  set_time_limit(120s)
  tab = open_clock("Astronomical Clock")
  wait_for_oil(tab)
  expect text_of(tab, "#par, #oiled") == "4|8 of 128"
  expect play_clutches(tab, "A5 A6 B4") == [16, 32, 64]
  tab.click("Hint")
  hint = "Try a slip of 8 teeth on clutch C. You can still make par."
  expect tab.is_visible(hint)
  tab.press("right")
  wait(500ms)
  expect tab.is_visible(hint) and chosen(tab) == "C"
  slip(tab, 8)
  expect text_of(tab, "#slips, #oiled") == "4|128 of 128" and tab.is_focused("See the shelf")
}

test "on the Astronomical Clock, B can double the oil and still lose par" {
  set_time_limit(120s)
  tab = open_clock("Astronomical Clock")
  wait_for_oil(tab)
  expect play_clutches(tab, "A5 A6 B8") == [16, 32, 64]
  tab.click("Hint")
  expect tab.has_text(css(".coach p"), "The best from here is 1 over par.")
}

test "Left and Right go round, once for each press, and not behind a dialog" {
  tab = open_clock("Regulator")
  expect text_of(tab, ".letter") == "A|B|C" and text_of(tab, ".state") == "chosen|pinned|pinned"
  for (key, letters) in [("right", ["B", "C", "A"]), ("left", ["C", "B", "A"])] {
    for next in letters {
      tab.key_down(key)
      tab.key_repeat(key)
      tab.key_up(key)
      expect chosen(tab) == next
    }
  }

  tab.press("alt+left")
  tab.press("?")
  tab.press("right")
  tab.press("escape")
  expect chosen(tab) == "A"
  tab.press("right")
  expect text_of(tab, ".state") == "|chosen, pinned|pinned"
  tab.press("r")
  expect chosen(tab) == "A"
}

test "a choice that comes between a tap and the lift does nothing" {
  tab = open_clock("Kitchen Clock")
  tab.press("space")
  expect not is_lifted(tab)
  choose(tab, "B")
  click_gear(tab, 3)
  tab.press("left")
  wait(1s)
  expect chosen(tab) == "A" and text_of(tab, "#slips") == "1"
}

test "whether it's too soon depends on which gear is chosen" {
  tab = open_clock("Kitchen Clock")
  expect becomes_true(2s, () => tab.count(css("#gear-3 .oily")) == 1)
  expect tab.count(css("#gear-2 .oily")) == 0 and tab.has_text(css(".coach p"), "too soon")
  choose(tab, "B")
  expect tab.is_visible("Let it run, and it will reach 8 of the 64 teeth.")
}

test "a clock with one clutch has no letters and no choosing, even after one that has three" {
  tab = open_clock("Regulator")
  tab.press("left")
  (button, next) = each(("Clocks", "Egg Timer"), ("Workshop", "Wind it up"))
  tab.click(button)
  tab.click(next)
  before = tab.screen()
  tab.press("right")
  expect tab.screen() == before and tab.count(css(".chooser, .letter, .target")) == 0
  expect tab.count(css(".on-clutch")) == 1 and tab.browser_messages().is_empty()
}

test "How to play explains choosing and pins" {
  tab = open_clock("School Clock")
  tab.click("How to play")
  expect tab.has_text(css("dialog"), "by clicking its gear, or with the Left and Right keys")
  expect tab.has_text(css("dialog"), "A pinned clutch is good for one slip.")
}
