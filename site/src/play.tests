// Holding the clutch by a screen reader's clicks.
import test_tabs { BrowserTab }
import ./player { open_clock, reader_click, text_of, wait_for_oil, wait_for_slip }

with test_tabs

fn slip_by_clicks(tab: BrowserTab, teeth: Int) {
  reader_click(tab)
  wait_for_slip(tab, teeth)
  reader_click(tab)
  wait_for_oil(tab)
}

test "the Alarm Clock can be oiled in par by a screen reader's clicks" {
  tab = open_clock("Alarm Clock")
  wait_for_oil(tab)
  slip_by_clicks(tab, 2)
  expect text_of(tab, "#slips, #oiled") == "1|26 of 52"
  slip_by_clicks(tab, 1)
  expect text_of(tab, "#slips, #par, #oiled") == "2|2|52 of 52"
}
