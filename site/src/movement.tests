// These tests measure the drawing itself, and take nothing from the rules.
import test_tabs { BrowserTab, css, wait }
import ./plane { Point }
import ./player { hold_for, open_game, play_through, transform }

with test_tabs

fn center(tab: BrowserTab, gear: Int) -> Point {
  place = transform(tab, "#gear-{gear}")
  Point { x: place[0], y: place[1] }
}

fn rotation(tab: BrowserTab, gear: Int) -> F64 { transform(tab, "#gear-{gear} .wheel")[0] }

// The first clock's gears have 14 and 10 teeth, and roll on circles of these radii.
const radii = [70.0, 50.0]

fn tooth_place(tab: BrowserTab, gear: Int, label: Str) -> Point {
  angle = rotation(tab, gear) + transform(tab, "#gear-{gear} [data-number='{label}']")[0]
  center(tab, gear).toward(angle, radii[gear])
}

fn oily_labels(tab: BrowserTab) -> List<List<Text>> {
  [0, 1].map(gear => tab.texts(css("#gear-{gear} .oily")))
}

test "a tooth turns gold only while it's drawn against a gold tooth" {
  set_time_limit(120s)
  tab = open_game()
  tab.click("Steady")
  for frame in 0..300 {
    if frame == 100 { tab.press("space") }
    before = oily_labels(tab)
    wait(100ms)
    for gear, labels in oily_labels(tab) {
      for label in labels.filter(label => not before[gear].has(label)) {
        // A tooth is 13.5 wide, and the one across the gap would be 18 away.
        place = tooth_place(tab, gear, label)
        expect before[1 - gear].any(
          other => tooth_place(tab, 1 - gear, other).distance_to(place) < 15.0
        )
      }
    }
  }

  expect tab.count(css(".tooth.oily")) == 24
}

// The gears turn opposite ways, so this doesn't change while they roll together.
fn teeth_apart(tab: BrowserTab) -> F64 {
  (rotation(tab, 0) * 14.0 + rotation(tab, 1) * 10.0) / 360.0
}

test "however long the hold, the gears are only out of step while their teeth are clear" {
  set_time_limit(120s)
  tab = open_game()
  tab.set_frame_rate(50)
  at_first = teeth_apart(tab)
  var frames_out_of_step = 0
  for frames_held in [1, 4, 9, 13, 40, 73] {
    tab.key_down("space")
    for frame in 0..frames_held + 20 {
      if frame == frames_held { tab.key_up("space") }
      wait(20ms)
      slipped = teeth_apart(tab) - at_first
      if (slipped - slipped.round()).abs() < 0.001 { continue }
      frames_out_of_step += 1
      expect center(tab, 0).distance_to(center(tab, 1)) > 135.0
    }
  }

  expect frames_out_of_step > 20
}

test "gears squeak only while dry teeth rub" {
  tab = open_game()
  expect tab.count(css(".squeak.heard")) == 1
  hold_for(tab, 2)
  always(() => tab.count(css(".squeak.heard")) == 0, () => wait(3s))
  tab.key_up("space")
  play_through(tab, [1])
  always(() => tab.count(css(".squeak.heard")) == 0, () => wait(1s))
}
