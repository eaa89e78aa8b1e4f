import test_tabs { BrowserTab, css, wait }
import ./plane { radians }
import ./player {
  choose, hold_for, numbers_in, open_clock, open_game, play_clutches, play_through, text_of,
  transform, wait_for_oil,
}

with test_tabs

// The first clock's chart has two wedges, so one of them is its right half.
fn on_the_right(tab: BrowserTab, ring: Str) -> List<Int> {
  List
    .filled_by(tab.count(css("{ring} .cell")), i => i + 1)
    .filter(number => transform(tab, "{ring} [data-number='{number}'] text")[0] > 0.0)
}

test "teeth that meet share a wedge, and a slip turns the outer ring" {
  tab = open_game()
  wait_for_oil(tab)
  expect text_of(tab, "#outer-ring .oily") == "1|3|5|7|9|11|13"
  expect text_of(tab, "#inner-ring .oily") == "2|4|6|8|10"
  expect on_the_right(tab, "#inner-ring") == [1, 3, 5, 7, 9]
  expect on_the_right(tab, "#outer-ring") == [2, 4, 6, 8, 10, 12, 14]
  expect text_of(tab, ".tally") == "1 of 2" and tab.count(css(".wedge.dry + .wedge.oiled")) == 1
  expect text_of(tab, ".key.inner, .key.outer") == "Clutch gear, 10|Its neighbor, 14"
  path = tab.attribute(css(".wedge.dry .threads"), "d") else ""
  expect path.bytes.count(byte => byte == 'M') == 5 * 7

  hold_for(tab, 1)
  wait(500ms)
  expect on_the_right(tab, "#inner-ring") == [1, 3, 5, 7, 9]
  expect on_the_right(tab, "#outer-ring") == [1, 3, 5, 7, 9, 11, 13]
  expect text_of(tab, ".tally") == "2 of 2" and tab.count(css(".wedge.due")) == 2
  expect tab.count(css(".touching-thread")) == 0
}

fn nearest_cell(tab: BrowserTab, ring: Str, point: [F64]) -> Int? {
  List.filled_by(tab.count(css("{ring} .cell")), i => i + 1).min_by(number => {
    label = transform(tab, "{ring} [data-number='{number}'] text")
    (label[0] - point[0]).hypot(label[1] - point[1])
  })
}

test "the bright thread joins the two teeth that have just passed the oil" {
  tab = open_game()
  tab.click("Slow")
  while text_of(tab, "#oiled") == "1 of 24" { wait(100ms) }
  path = numbers_in(tab.attribute(css(".touching-thread"), "d") else "")

  // The drop starts three teeth short of the mesh, so it first meets the fourth tooth.
  expect text_of(tab, "#inner-ring .oily") == "4"
  expect nearest_cell(tab, "#inner-ring", path[..2]) == 4
  expect nearest_cell(tab, "#outer-ring", path[path.size - 2..]) == 1
}

fn countdown(tab: BrowserTab) -> F64 {
  numbers_in(tab.attribute(css(".countdown"), "stroke-dasharray") else "")[0]
}

test "the countdown runs out just as the next tooth slips by" {
  tab = open_game()
  expect tab.count(css(".countdown")) == 0
  hold_for(tab, 1)
  var last = 1.0
  while tab.has_text(css(".coach p"), "slip 1 tooth") {
    expect countdown(tab) <= last
    last = countdown(tab)
    wait(100ms)
  }

  expect last < 0.1 and countdown(tab) == 1.0
}

// The wedges, counted clockwise from the top, in which a ring of eight wedges has gold cells.
fn gold_wedges(tab: BrowserTab, ring: Str) -> List<Int> {
  tab.texts(css("{ring} .oily")).map(number => {
    label = transform(tab, "{ring} [data-number='{number}'] text")
    (label[0].atan2(-label[1]) / radians(45.0)).floor().to_int_clamped(-4, 4).floor_mod(8)
  })
}

test "the outer ring turns with the chosen clutch's slips, and not with another's" {
  tab = open_clock("Kitchen Clock")
  wait_for_oil(tab)
  _ = play_clutches(tab, "A1")
  choose(tab, "B")
  home = gold_wedges(tab, "#inner-ring").sorted()
  expect home.size == 2 and Set.of(gold_wedges(tab, "#outer-ring")) == Set.of(home)
  hold_for(tab, 4)

  // The slip is shown at once, but the ring only stands still when the pause begins.
  while countdown(tab) == 1.0 { wait(100ms) }

  away = home.map(wedge => (wedge - 4).floor_mod(8))
  expect Set.of(gold_wedges(tab, "#outer-ring")) == Set.of(away)
  for wedge in 0..8 {
    is_green = tab.count(css(".wedge.due:nth-child({wedge + 1})")) == 1
    expect is_green == (home + away).has(wedge)
  }
}

test "the wedges that turn green are those in which gold cells are drawn" {
  tab = open_clock("Carriage Clock")
  play_through(tab, [])
  home = gold_wedges(tab, "#inner-ring")[0]
  expect gold_wedges(tab, "#outer-ring") == List.filled(4, home)
  hold_for(tab, 3)
  wait(200ms)
  away = (home - 3).floor_mod(8)
  expect gold_wedges(tab, "#inner-ring") == List.filled(3, home)
  expect gold_wedges(tab, "#outer-ring") == List.filled(4, away)
  for wedge in 0..8 {
    is_green = tab.count(css(".wedge.due:nth-child({wedge + 1})")) == 1
    expect is_green == (wedge == home or wedge == away)
  }
}
