// What fits in a window of each size, and where it goes.
import test_tabs { BoundingBox, BrowserTab, css, wait }
import ./clocks
import ./player {
  choose, hold_for, is_lifted, open_clock, open_game, open_own_clock, play_through, reader_click,
  slips_in, text_of, wait_for_oil, wait_for_slip,
}

with test_tabs

const short_phones = [(375, 553), (320, 568), (568, 320)]
const larger_phones = [(360, 640), (390, 760), (640, 360), (844, 390)]

fn is_in_view(box: BoundingBox, width: Int, height: Int) -> Bool {
  0.0 <= box.x <= F64(width) - box.width and 0.0 <= box.y <= F64(height) - box.height
}

fn is_scrolled(tab: BrowserTab) -> Bool { tab.bounding_box(css(".game")).y != 0.0 }

// Whether all that play needs is in view in the tab's window, which is of this size. Nothing may
// overlap, and each part is at least a fingertip each way, except a worn clutch's warning.
fn fits(tab: BrowserTab, width: Int, height: Int) -> Bool {
  parts =
    tab.bounding_boxes(css("#skip, .movement, .chart, .coach, .clutch, .finish button, .choice"))
  warning = css(".worn")
  boxes = if tab.count(warning) == 0 { parts } else { parts + tab.bounding_boxes(warning) }
  not is_scrolled(tab)
    and not tab.overflows_horizontally(css("html, .masthead, .console, .bench, .choice"))
    and parts.size == 5 + tab.count(css(".letter"))
    and parts.all(box => min(box.width, box.height) >= 44.0)
    and boxes.all(box => is_in_view(box, width, height))
    and are_apart(boxes)
}

fn are_apart(boxes: [BoundingBox]) -> Bool {
  boxes.all(a => boxes.all(b => a == b or not a.overlaps(b)))
}

// The sizes that go wrong once the oil has stopped, or in the hold that follows. If there's a
// choice, that hold is on the last clutch, and a hint comes after it.
fn misfits(tab: BrowserTab, sizes: [(Int, Int)]) -> List<Text> {
  wait_for_oil(tab)
  buttons = button_places(tab, sizes)
  var found = misfits_now(tab, sizes, buttons, "stopped")
  has_choice = tab.count(css(".choice")) > 0
  if has_choice {
    tab.press("left")
    found += misfits_now(tab, sizes, buttons, "chosen")
  }

  // A click's hold changes the button's words too.
  reader_click(tab)
  if has_choice { wait(500ms) } else { wait_for_slip(tab, 5) }
  expect is_lifted(tab)
  found += misfits_now(tab, sizes, buttons, "held")
  if has_choice {
    reader_click(tab)
    wait_for_oil(tab)
    tab.press("h")
    found += misfits_now(tab, sizes, buttons, "hinted")
  }

  found
}

fn button_places(tab: BrowserTab, sizes: [(Int, Int)]) -> List<BoundingBox> {
  sizes.map(((width, height)) => {
    tab.resize(width, height)
    tab.bounding_box(css(".clutch"))
  })
}

fn misfits_now(
  tab: BrowserTab,
  sizes: [(Int, Int)],
  buttons: [BoundingBox],
  stage: Str,
) -> List<Text> {
  var found = List<Text>()
  for i, (width, height) in sizes {
    tab.resize(width, height)
    if not fits(tab, width, height) or tab.bounding_box(css(".clutch")) != buttons[i] {
      found.push("{width} by {height}, {stage}")
    }
  }

  found
}

test "in a phone's window with no touch screen, play fits, and holding Space moves nothing" {
  set_time_limit(120s)
  (name, warnings) = each(("Egg Timer", 0), ("Orrery", 1))
  tab = open_clock(name)
  for (width, height) in larger_phones {
    tab.resize(width, height)
    expect fits(tab, width, height)
  }

  for (width, height) in short_phones {
    tab.resize(width, height)
    wait_for_oil(tab)
    expect fits(tab, width, height) and tab.count(css(".worn")) == warnings
    button = tab.bounding_box("Hold to slip")
    hold_for(tab, 5)
    expect fits(tab, width, height) and tab.count(css(".worn")) == warnings
    expect tab.bounding_box("Hold to slip") == button
    tab.key_up("space")
    tab.press("r")
  }
}

// These clocks have the longest story, the longest with a warning, and the longest warning.
// The sizes run up from the smallest phone's, and lie on both sides of each breakpoint.
test "in any window, all that play needs is in view, and a hold doesn't move the button" {
  set_time_limit(1200s)
  (name, has_touch) = each(("Egg Timer", false), ("Ship's Clock", true), ("Orrery", true))
  tab = open_clock(name, has_touch: has_touch)
  expect misfits(tab, window_sizes()) == []
}

test "in any window, three clutches fit, and choosing or spending a pin doesn't move the button" {
  set_time_limit(1200s)
  tab = open_clock("Astronomical Clock", has_touch: true)
  is_upright = each(true, false)
  sizes = window_sizes().filter(((width, height)) => (width <= height) == is_upright)
  expect misfits(tab, sizes) == []
  expect tab.texts(css(".state")) == ["chosen", "pinned", "spent"]
}

fn window_sizes() -> List<(Int, Int)> {
  var sizes = List<(Int, Int)>()
  for width in [320, 360, 559, 560, 568, 639, 640, 641, 768, 896, 897, 1280] {
    for height in [320, 359, 360, 416, 430, 454, 512, 513, 553, 568, 639, 640, 800, 801, 1024] {
      if width >= 568 or height >= 454 { sizes.push((width, height)) }
    }
  }

  sizes + [(320, 528), (320, 529), (367, 513), (368, 513)]
}

test "every clock fits a short phone, and so does the workshop's largest" {
  set_time_limit(120s)
  tab = if clocks.all.get(each(0..=clocks.all.size)) is some(clock) {
    open_clock(clock.name, has_touch: true)
  } else {
    open_own_clock([32; 5])
  }

  sizes = short_phones.list() + [(320, 454), (320, 513)]
  expect misfits(tab, sizes) == []

  // The advice is at its longest when a slip is too soon.
  tab.press("r")
  buttons = button_places(tab, sizes)
  expect misfits_now(tab, sizes, buttons, "too soon") == []
  tab.key_down("space")
  wait(200ms)
  expect tab.has_text(css(".coach p"), "Too soon! Let go now")
  expect misfits_now(tab, sizes, buttons, "held too soon") == []
}

test "on a short phone, a hint and a win fit, and the story can be scrolled to" {
  set_time_limit(120s)
  (width, height) = short_phones[each(0..short_phones.size)]
  tab = open_game(has_touch: true)
  tab.resize(width, height)
  expect fits(tab, width, height)
  play_through(tab, [2])
  tab.press("h")
  expect fits(tab, width, height)
  play_through(tab, [1])
  expect fits(tab, width, height)
  tab.click("Next clock")
  expect fits(tab, width, height)
  tab.scroll_by(css(".stage"), 0.0, 200.0)
  expect is_in_view(tab.bounding_box(css(".story", showing: "share a factor of 3")), width, height)
}

test "on a short phone, Skip is in view, and a skip moves neither it nor the clutch button" {
  set_time_limit(120s)
  tab = open_clock(each("Orrery", "Astronomical Clock"), has_touch: true)
  for (width, height) in short_phones {
    tab.press("r")
    tab.resize(width, height)
    expect fits(tab, width, height) and tab.texts(css("#skip")) == ["Skip"]
    before = tab.bounding_boxes(css("#skip, .clutch"))
    tab.tap("Skip")
    expect tab.is_visible("The oil has stopped spreading.") and fits(tab, width, height)
    expect tab.bounding_boxes(css("#skip, .clutch")) == before
  }
}

const short_windows = [(375, 512), (375, 500), (320, 513), (320, 454), (540, 454)]

test "in a short window, all that play needs is in view from the start to the win" {
  set_time_limit(120s)
  (name, plan) =
    each(("Egg Timer", "A1"), ("Orrery", "A7 A10 A12 A8"), ("Astronomical Clock", "A5 A6 B4 C8"))
  (width, height) = short_windows[each(0..short_windows.size)]
  tab = open_game(pace: :steady, has_touch: true, size: (width, height))
  tab.set_frame_rate(4)
  expect not is_scrolled(tab)
  tab.press("c")
  tab.click(name)
  expect fits(tab, width, height)

  // Play mustn't be made to fit by squeezing the gears or the chart.
  expect tab.bounding_box(css(".movement")).height >= 64.0
  expect tab.bounding_box(css(".rings")).height >= (0.26 * F64(height)).floor()
  button = tab.bounding_box(css(".clutch"))
  for (letter, teeth) in slips_in(plan) {
    for key in ["f", "h"] {
      tab.press(key)
      expect fits(tab, width, height) and tab.bounding_box(css(".clutch")) == button
    }

    if letter != "A" { choose(tab, letter) }
    hold_for(tab, teeth)
    expect fits(tab, width, height) and tab.bounding_box(css(".clutch")) == button
    tab.key_up("space")
  }

  tab.press("f")
  wait(1s)
  expect tab.is_visible("Not a squeak!") and fits(tab, width, height)
}

test "in a short window, the score, the pace and the story can be scrolled to" {
  set_time_limit(120s)
  tab = open_game(has_touch: true)
  for (width, height) in short_windows {
    tab.resize(width, height)
    tab.scroll_by(css(".coach"), 0.0, 300.0)
    boxes = tab.bounding_boxes(css(".story, .clutch, .score, .segmented"))
    expect boxes.size == 4 and boxes.all(box => is_in_view(box, width, height))
    expect are_apart(boxes)
  }
}

test "the toolbar is one row of whole buttons at any width, and Skip doesn't make it taller" {
  set_time_limit(120s)
  tab = open_game()
  for width in [320, 375, 430, 512, 513, 896, 897, 1024, 1025] {
    tab.resize(width, 700)
    boxes = tab.bounding_boxes(css(".masthead > *"))
    expect boxes.size == 8 and boxes.all(box => is_in_view(box, width, 700) and box.width >= 28.0)
    expect are_apart(boxes)
    expect tab.bounding_box(css(".masthead")).height.ceil()
      == if width <= 896 { 43.0 } else { 53.0 }
  }
}

// Which of the parts that come and go are shown, and where the clutches' buttons are.
fn arrangement(tab: BrowserTab) -> Text {
  parts = [
    ("caption", "figcaption"), ("key", ".key"), ("letters", ".letter"),
    ("counts", ".lettering .count"),
  ]
  shown = parts.filter(((_, selector)) => tab.is_visible(css(selector))).map(part => part.0)
  chooser = tab.bounding_box(css(".chooser"))
  gears = tab.bounding_box(css(".movement"))
  chart = tab.bounding_box(css(".chart"))
  place = if chooser.x == gears.x and chooser.y >= gears.y + gears.height {
    "under the gears"
  } else if chooser.x >= chart.x + chart.width and chooser.y < chart.y + chart.height {
    "beside the chart"
  } else {
    "astray"
  }

  "{shown.join(", ")}; {place}"
}

test "as the window shrinks, the Regulator's labels go and its clutches' buttons move" {
  set_time_limit(120s)
  tab = open_clock("Regulator")
  all_tools = "Skip|Hint|Start over|Clocks|Workshop|Sound|How to play"
  for (width, height, arranged, labels) in [
    (1280, 800, "caption, key, letters, counts; under the gears", all_tools),
    (768, 1024, "caption, key, letters, counts; beside the chart", "Skip"),
    (375, 553, "caption, letters; beside the chart", "Skip"),
    (568, 320, "caption, letters; under the gears", "Skip"),
    (375, 512, "letters; beside the chart", "Skip"),
  ] {
    tab.resize(width, height)
    expect arrangement(tab) == arranged and text_of(tab, ".tool-label") == labels
  }
}

// Which of the layouts in windows.css the parts are in, in a window of this height.
fn layout_shown(tab: BrowserTab, height: Int) -> Str {
  gears = tab.bounding_box(css(".movement"))
  chart = tab.bounding_box(css(".chart"))
  if chart.x > gears.x + gears.width {
    if tab.bounding_box(css(".clutch")).x > chart.x + chart.width { "sideways" } else { "wide" }
  } else {
    if tab.bounding_box(css(".score")).y >= F64(height) { "tiny" } else { "upright" }
  }
}

test "each layout begins where windows.css says that it does" {
  set_time_limit(120s)
  tab = open_game()
  for (width, height, expected) in [
    (641, 513, "wide"),
    (640, 513, "upright"),
    (801, 800, "wide"),
    (800, 800, "upright"),
    (641, 512, "sideways"),
    (560, 512, "sideways"),
    (559, 512, "tiny"),
    (559, 513, "upright"),
  ] {
    tab.resize(width, height)
    expect layout_shown(tab, height) == expected
  }
}
