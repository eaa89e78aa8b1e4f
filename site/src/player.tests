// What a player does and reads, for the page tests to share.
import test_tabs { BrowserTab, becomes_true, css, open_blank_tab, wait }
import ./timing { Pace }

// Frames are most of what a test costs, so these tabs get few of them, and run fast unless they're
// told not to.
pub fn open_game(
  pace: Pace = :fast,
  has_touch: Bool = false,
  size: (Int, Int) = (1280, 800),
) -> BrowserTab {
  tab = open_blank_tab()
  if has_touch { tab.add_touch_screen() }
  tab.resize(size.0, size.1)
  tab.visit("/")
  tab.set_frame_rate(10)

  // The page opens at Steady, and in a short window a click on the pace would scroll it.
  if pace != :steady { tab.click(pace.label) }
  tab
}

pub fn open_clock(
  name: Str,
  pace: Pace = :fast,
  has_touch: Bool = false,
  size: (Int, Int) = (1280, 800),
) -> BrowserTab {
  tab = open_game(pace: pace, has_touch: has_touch, size: size)
  tab.click("Clocks")
  tab.click(name)
  tab
}

pub fn open_own_clock(counts: [Int]) -> BrowserTab {
  tab = open_game()
  tab.click("Workshop")
  tab.click("Remove one")
  for _ in 2..counts.size { tab.click("Add a gear") }

  for i, count in counts { tab.type("Gear {i + 1}", "{count}") }

  tab.click("Wind it up")
  tab
}

pub fn text_of(tab: BrowserTab, selector: Str) -> Text { tab.texts(css(selector)).join("|") }

// The advice's headlines.
pub const spreading = "The oil is spreading."
pub const stopped = "The oil has stopped spreading."
pub const won = "Not a squeak!"

// The headline, the count of slips and the teeth that are oiled.
pub fn standing(tab: BrowserTab) -> Text { text_of(tab, ".coach strong, #slips, #oiled") }

pub fn is_lifted(tab: BrowserTab) -> Bool { tab.is_visible("The clutch is out.") }

pub fn wait_for_oil(tab: BrowserTab) {
  for _ in 0..60 {
    wait(1s)
    if tab.count(css(".coach.stopped, .coach.oiled")) == 1 { return }
  }

  panic("the oil never came to rest")
}

// A screen reader's click on the clutch button, which is no part of a key's or a pointer's press.
pub fn reader_click(tab: BrowserTab) { tab.fire_event(css("#clutch"), "click") }

pub fn hold_for(tab: BrowserTab, teeth: Int) {
  tab.key_down("space")
  wait_for_slip(tab, teeth)
}

pub fn wait_for_slip(tab: BrowserTab, teeth: Int) {
  expect becomes_true(30s, () => tab.has_text(css(".coach p"), "Let go now to slip {teeth} t"))
}

pub fn slip(tab: BrowserTab, teeth: Int) {
  hold_for(tab, teeth)
  tab.key_up("space")
  wait_for_oil(tab)
}

pub fn slip_until_meshed(tab: BrowserTab, teeth: Int) {
  hold_for(tab, teeth)
  tab.key_up("space")
  expect becomes_true(5s, () => not is_lifted(tab))
}

pub fn slip_and_skip(tab: BrowserTab, teeth: Int) {
  hold_for(tab, teeth)
  tab.key_up("space")
  tab.press("f")
}

pub fn play_through(tab: BrowserTab, slips: [Int]) {
  wait_for_oil(tab)
  for teeth in slips { slip(tab, teeth) }
}

pub fn choose(tab: BrowserTab, letter: Str) { tab.click(css("#choose-{letter}")) }

// The letter and the teeth of each slip in a plan such as "A5 B2".
pub fn slips_in(plan: Str) -> List<(Text, Int)> {
  plan.words()
    .list()
    .map(word => (Text(word[..1]), word[1..].to_int() else panic("that's not a slip")))
}

// Makes a plan's slips, each once the oil is at rest, and says how many teeth each oils.
pub fn play_clutches(tab: BrowserTab, plan: Str) -> List<Int> {
  var oiled = List<Int>()
  for (letter, teeth) in slips_in(plan) {
    choose(tab, letter)
    slip(tab, teeth)
    oiled.push(tab.count(css(".tooth.oily")))
  }

  oiled
}

// The numbers in an element's transform, such as "rotate(30)" or "translate(4 5)".
pub fn transform(tab: BrowserTab, selector: Str) -> List<F64> {
  text = tab.attribute(css(selector), "transform") else panic("there's no transform")
  numbers_in(text.replace("(", " ").replace(")", " "))
}

pub fn numbers_in(text: Str) -> List<F64> {
  text.words().list().filter_map(word => word.to_float())
}
