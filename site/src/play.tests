// Holding the clutch by a screen reader's clicks.
import test_tabs { BrowserTab, css, wait }
import ./player { open_clock, reader_click, text_of, wait_for_oil, wait_for_slip }

with test_tabs

fn slip_by_clicks(tab: BrowserTab, teeth: Int) {
  reader_click(tab)
  wait_for_slip(tab, teeth)
  reader_click(tab)
  wait_for_oil(tab)
}

test "the Alarm Clock can be oiled in par by a screen reader's clicks" {
  tab = open_clock("Alarm Clock")
  wait_for_oil(tab)
  slip_by_clicks(tab, 2)
  expect text_of(tab, "#slips, #oiled") == "1|26 of 52"
  slip_by_clicks(tab, 1)
  expect text_of(tab, "#slips, #par, #oiled") == "2|2|52 of 52"
}

// All that the player is told, over holds from the shortest to one that outlasts a worn clutch.
fn course_of_game(tab: BrowserTab, take_hold: fn(), end_hold: fn()) -> List<Text> {
  tab.press("r")
  var seen = List<Text>()
  for looks in [4, 0, 16, 1] {
    if tab.count(css(".finish")) == 1 { break }
    take_hold()
    for _ in 0..looks { seen.push(look_after(tab, 400ms)) }
    end_hold()
    seen.push(look_after(tab, 1300ms))
  }

  seen
}

fn look_after(tab: BrowserTab, time: Duration) -> Text {
  wait(time)
  text_of(tab, ".coach, #slips, #oiled, .cell.oily")
}

test "on every clock, clicks make the same game as holds that begin and end when they do" {
  set_time_limit(120s)
  tab = open_clock(clocks.all[each(0..clocks.all.size)].name)
  by_holds = course_of_game(tab, () => tab.key_down("space"), () => tab.key_up("space"))
  by_clicks = course_of_game(
    tab,
    () => reader_click(tab),
    () => if tab.is_visible("Click to let go") { reader_click(tab) },
  )
  for i, seen in by_clicks { expect seen == by_holds[i] }
}
