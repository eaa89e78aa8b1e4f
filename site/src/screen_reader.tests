// Holding the clutch by a screen reader's clicks.
import test_tabs { BrowserTab, css, wait }
import ./gestures { Gesture, holds }
import ./player {
  is_lifted, open_clock, open_game, play_through, reader_click, text_of, wait_for_oil,
  wait_for_slip,
}
import ./clocks

with test_tabs

fn slip_by_clicks(tab: BrowserTab, teeth: Int) {
  reader_click(tab)
  wait_for_slip(tab, teeth)
  reader_click(tab)
  wait_for_oil(tab)
}

test "the Alarm Clock can be oiled in par by a screen reader's clicks" {
  set_time_limit(120s)
  tab = open_clock("Alarm Clock")
  wait_for_oil(tab)
  slip_by_clicks(tab, 2)
  expect text_of(tab, "#slips, #oiled") == "1|26 of 52"
  slip_by_clicks(tab, 1)
  expect text_of(tab, "#slips, #par, #oiled") == "2|2|52 of 52"
}

// All that the player is told, over holds from the shortest to one that outlasts a worn clutch.
fn course_of_game(tab: BrowserTab, hold: Gesture) -> List<Text> {
  tab.press("r")
  var seen = List<Text>()
  for looks in [4, 0, 16, 1] {
    if tab.count(css(".finish")) == 1 { break }
    hold.begin(tab)
    for _ in 0..looks { seen.push(look_after(tab, 400ms)) }
    hold.end(tab)
    seen.push(look_after(tab, 1300ms))
  }

  seen
}

fn look_after(tab: BrowserTab, time: Duration) -> Text {
  wait(time)
  text_of(tab, ".coach, #slips, #oiled, .cell.oily")
}

test "on every clock, clicks make the same game as holds that begin and end when they do" {
  set_time_limit(120s)
  tab = open_clock(clocks.all[each(0..clocks.all.size)].name)
  by_holds = course_of_game(tab, :space)
  by_clicks = course_of_game(tab, :screen_reader)
  for i, seen in by_clicks { expect seen == by_holds[i] }
}

test "the button says, and tells a screen reader, when a click will let go" {
  set_time_limit(120s)
  tab = open_game()
  for words in ["Click to let go", "Hold to slip"] {
    reader_click(tab)
    expect tab.name_of(css("#clutch")) == words and tab.has_text(css("#clutch"), words)
  }

  tab.click("How to play")
  expect tab.has_text(css("dialog"), "once to take hold of the clutch, and again to let go")
}

test "a worn clutch drops out of a click's hold, and the next click starts a new slip" {
  set_time_limit(120s)
  tab = open_clock("Station Clock")
  wait_for_oil(tab)
  reader_click(tab)
  wait_for_slip(tab, 6)
  wait_for_oil(tab)
  expect tab.is_visible("Hold to slip") and text_of(tab, "#slips, #oiled") == "1|20 of 80"
  slip_by_clicks(tab, 3)
  expect text_of(tab, "#slips, #oiled") == "2|40 of 80"
}

test "a click takes hold even while a worn clutch is still dropping" {
  set_time_limit(120s)
  tab = open_clock("Station Clock")
  reader_click(tab)
  wait_for_slip(tab, 6)
  tab.set_frame_rate(50)
  for _ in 0..20 {
    if tab.is_visible("Click to let go") { wait(20ms) }
  }

  expect tab.is_visible("Hold to slip") and is_lifted(tab)
  reader_click(tab)
  wait_for_slip(tab, 5)
  expect tab.is_visible("Click to let go") and text_of(tab, "#slips") == "1"
}

test "a key or a pointer takes a click's hold over, and clicks do nothing until it lets go" {
  set_time_limit(120s)
  press = each(Gesture.space_on_button, :enter, :mouse, :finger)
  tab = open_clock("Carriage Clock")
  wait_for_oil(tab)
  reader_click(tab)
  wait_for_slip(tab, 1)
  press.begin(tab)
  expect tab.is_visible("Hold to slip")
  reader_click(tab)
  wait_for_slip(tab, 4)
  press.end(tab)
  always(
    () => not is_lifted(tab) or tab.has_text(css(".coach p"), "slipping 4 teeth"),
    () => wait(1s),
  )
  wait_for_oil(tab)
  expect text_of(tab, "#slips, #oiled") == "1|20 of 80"
  reader_click(tab)
  wait_for_slip(tab, 2)
}

test "starting over forgets a click's hold, and a mouse or a finger still slips one tooth" {
  set_time_limit(120s)
  tab = open_clock("Alarm Clock")
  wait_for_oil(tab)
  reader_click(tab)
  tab.click("Start over")
  always(() => not is_lifted(tab), () => wait_for_oil(tab))
  expect text_of(tab, "#slips, #oiled") == "0|13 of 52"
  if each(true, false) { tab.click("Hold to slip") } else { tab.tap("Hold to slip") }
  always(
    () => not is_lifted(tab) or tab.has_text(css(".coach p"), "slipping 1 tooth"),
    () => wait_for_oil(tab),
  )
  expect text_of(tab, "#slips, #oiled") == "1|26 of 52"
}

type Interruption = start_over | dialog | leave

test "whatever interrupts a click's hold, the gear stays in until the next click takes hold" {
  set_time_limit(120s)
  tab = open_clock("Alarm Clock")
  reader_click(tab)
  for slips, interruption in Interruption.all {
    wait_for_slip(tab, 2)
    match interruption {
      :start_over => tab.press("r")
      :dialog => {
        tab.press("?")
        tab.press("escape")
      }
      :leave => {
        tab.hide()
        tab.show()
      }
    }

    wait(500ms)
    always(() => not is_lifted(tab), () => wait(1s))
    expect tab.is_visible("Hold to slip") and text_of(tab, "#slips") == "{slips}"
    reader_click(tab)
  }

  wait_for_slip(tab, 2)
}

test "the click that wins a clock isn't carried to the next clock" {
  set_time_limit(120s)
  tab = open_clock("Station Clock")
  play_through(tab, [3, 4])
  reader_click(tab)
  wait_for_oil(tab)
  tab.press_in("Next clock", "enter")
  always(() => not is_lifted(tab), () => wait(1s))
  reader_click(tab)
  wait_for_slip(tab, 2)
}

test "the repeats of a held Shift+Enter aren't more clicks" {
  set_time_limit(120s)
  tab = open_game()
  tab.focus("Hold to slip")
  tab.key_down("shift")
  tab.key_down("enter")
  tab.key_repeat("enter")
  tab.key_up("enter")
  expect tab.is_visible("Click to let go")
}

test "a screen reader's two clicks are one slip" {
  tab = open_game()

  // Its count of clicks may be 1, as a mouse's is, or 0, as in the click that Shift+Enter makes.
  has_count = each(true, false)
  for (label, slips) in [("Hold to slip", "0"), ("Click to let go", "1")] {
    if has_count { tab.fire_event(label, "click") } else { tab.press_in(label, "shift+enter") }
    wait(2s)
    expect is_lifted(tab) == (slips == "0") and text_of(tab, "#slips") == slips
  }
}

test "a screen reader's click is heard after a finger has slid along the button" {
  set_time_limit(120s)
  tab = open_game(pace: :steady, has_touch: true)
  Gesture.slide.make(tab, hold: 0ms, rest: 1s)
  Gesture.screen_reader.make(tab)
  expect text_of(tab, "#slips") == "2"
}

test "a screen reader's click is heard just after a mouse's" {
  set_time_limit(120s)
  tab = open_game()
  tab.click("Hold to slip")
  wait(200ms)
  reader_click(tab)
  expect tab.is_visible("Click to let go")
}

test "however a hold ends, a click that comes at once takes hold" {
  set_time_limit(120s)
  tab = open_game(pace: :steady, has_touch: true)
  var swallowers = List<Gesture>()
  for gesture in holds {
    gesture.make(tab, rest: 0ms)
    expect tab.is_visible("Hold to slip")
    reader_click(tab)
    if not tab.is_visible("Click to let go") { swallowers.push(gesture) }
    tab.press("r")
    wait(1s)
  }

  expect swallowers == []
}

test "a click is heard just where a finger has slid to, or the other mouse button was pressed" {
  set_time_limit(120s)
  tab = open_game(pace: :steady, has_touch: true)
  button = tab.bounding_box("Hold to slip")
  if each(true, false) {
    tab.finger_down("Hold to slip", 40.0, 20.0)
    tab.finger_move("Hold to slip", button.width / 2.0, button.height / 2.0)
    tab.finger_up()
  } else {
    tab.right_click("Hold to slip")
  }

  reader_click(tab)
  expect tab.is_visible("Click to let go")
}
