// A finger's taps on Skip.
import test_tabs { BrowserTab, css, wait }
import ./gestures { Gesture }
import ./player {
  choose, open_clock, slip_until_meshed, spreading, standing, stopped, text_of, wait_for_slip,
}

with test_tabs

const phone = (375, 553)

fn tap_skip(tab: BrowserTab, finger: Int) {
  tab.finger_down("Skip", 22.0, 20.0, finger: finger)
  tab.finger_up(finger: finger)
}

test "a second finger's tap on Skip ends the first one's hold, and par can still be made" {
  set_time_limit(120s)
  tab = open_clock("Astronomical Clock", pace: :steady, has_touch: true, size: phone)
  tab.tap("Skip")
  for teeth in [5, 6] {
    slip_until_meshed(tab, teeth)
    tab.tap("Skip")
  }

  choose(tab, "B")
  Gesture.finger.begin(tab)
  wait_for_slip(tab, 4)
  tap_skip(tab, 2)
  always(
    () => standing(tab) == "{stopped}|3|64 of 128",
    () => {
      wait(2s)
      Gesture.finger.end(tab)
      wait(1s)
    },
  )
  expect text_of(tab, ".state") == "chosen|spent|pinned"
  tab.tap("Hint")
  expect tab.is_visible("Try a slip of 8 teeth on clutch C. You can still make par.")
}

test "beside a resting finger, one that slides off Skip skips nothing, and its tap skips" {
  set_time_limit(120s)
  tab = open_clock("Cuckoo Clock", pace: :steady, has_touch: true, size: phone)
  tab.finger_down(css("h2"), 30.0, 10.0)
  tab.finger_down("Skip", 22.0, 20.0, finger: 2)
  tab.finger_move(css(".stage"), 150.0, 40.0, finger: 2)
  tab.finger_up(finger: 2)
  expect tab.is_visible(spreading)
  tap_skip(tab, 2)
  expect standing(tab) == "{stopped}|0|33 of 66"
}

const other_hands: List<Gesture> = [
  :nothing, :space, :mouse, :screen_reader, :finger, :finger_on_gears, :finger_on_skip, :swipe,
]

test "a tap on Skip does just what F does, whatever else is held" {
  set_time_limit(300s)
  tab = open_clock("Cuckoo Clock", pace: :steady, has_touch: true, size: phone)
  var differences = List<Gesture>()
  for hand in other_hands {
    var outcomes = List<Text>()
    for is_tap in [false, true] {
      tab.press("r")
      hand.begin(tab)
      wait(500ms)
      if is_tap { tap_skip(tab, 2) } else { tab.press("f") }
      wait(500ms)
      outcomes.push(text_of(tab, ".coach, .score, #clutch"))
      hand.end(tab)
      wait(600ms)
    }

    expect outcomes[0].starts_with(stopped)
    if outcomes[0] != outcomes[1] { differences.push(hand) }
  }

  expect differences == []
}

type NoTap = slides_off | slips_over_edge | comes_back | slides_on | canceled | behind_dialog

fn touch_without_tapping(tab: BrowserTab, touch: NoTap) {
  if touch == :slides_on {
    tab.finger_down(css("h1"), 40.0, 10.0)
  } else {
    tab.finger_down("Skip", 22.0, 40.0)
  }

  if touch is :slides_off | :comes_back { tab.finger_move("Skip", 22.0, 120.0) }
  if touch is :comes_back | :slides_on { tab.finger_move("Skip", 22.0, 20.0) }
  if touch == :slips_over_edge { tab.finger_move("Skip", 22.0, 48.0) }
  if touch == :behind_dialog { tab.press("?") }
  if touch == :canceled { tab.cancel_touch() } else { tab.finger_up() }
  tab.press("escape")
}

test "a touch that's no tap on Skip skips nothing, and the next tap is heard" {
  set_time_limit(300s)
  tab = open_clock("Cuckoo Clock", pace: :steady, has_touch: true, size: phone)
  has_other_finger = each(false, true)
  var wrong = List<Text>()
  for touch in NoTap.all {
    tab.press("r")
    if has_other_finger { tab.finger_down(css("h2"), 10.0, 10.0, finger: 2) }
    touch_without_tapping(tab, touch)
    wait(500ms)
    if tab.is_visible(spreading) { tap_skip(tab, 1) } else { wrong.push("{touch.name} skipped") }
    if not tab.is_visible(stopped) { wrong.push("no tap was heard after {touch.name}") }
    if has_other_finger and touch != :canceled { tab.finger_up(finger: 2) }
  }

  expect wrong == []
}
