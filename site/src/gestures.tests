// The things that a hand can hold down, for the page tests to share.
import test_tabs { BrowserTab, css, wait }
import ./player { reader_click }

// Space goes to whatever has the focus, unless it's on the button. A browser takes a swipe over, to
// scroll the page.
pub table Gesture | holds_clutch: Bool {
  space           | true
  space_on_button | true
  enter           | true
  screen_reader   | true
  mouse           | true
  finger          | true
  slide           | true
  two_fingers     | true
  canceled_touch  | true
  nothing         | false
  finger_on_gears | false
  finger_on_skip  | false
  swipe           | false
}

pub const holds: List<Gesture> = Gesture.all.filter(gesture => gesture.holds_clutch)

pub fn Gesture.begin(self, tab: BrowserTab) {
  button = css("#clutch")
  match self {
    :space => tab.key_down("space")
    :space_on_button | :enter => {
      tab.focus(button)
      tab.key_down(if self == :enter { "enter" } else { "space" })
    }
    :screen_reader => reader_click(tab)
    :mouse => {
      tab.point_at(button, 40.0, 20.0)
      tab.pointer_down()
    }
    :finger | :slide | :two_fingers | :canceled_touch => {
      tab.finger_down(button, 40.0, 20.0)
      if self == :slide { tab.finger_move(button, 140.0, 20.0) }
      if self == :two_fingers { tab.finger_down(button, 90.0, 20.0, finger: 2) }
    }
    :nothing => {}
    :finger_on_gears => tab.finger_down(css(".stage"), 150.0, 40.0)
    :finger_on_skip => tab.finger_down("Skip", 8.0, 8.0)
    :swipe => {
      tab.finger_down(css("h2"), 10.0, 10.0)
      tab.finger_move(css("h2"), 90.0, 10.0)
    }
  }
}

pub fn Gesture.end(self, tab: BrowserTab) {
  match self {
    :space | :space_on_button => tab.key_up("space")
    :enter => tab.key_up("enter")

    // A click's hold may have ended by itself, and then another click would start a new one.
    :screen_reader => if tab.is_visible("Click to let go") { reader_click(tab) }
    :mouse => tab.pointer_up()
    :finger | :slide | :finger_on_gears | :finger_on_skip | :swipe => tab.finger_up()
    :two_fingers => {
      tab.finger_up(finger: 2)
      tab.finger_up()
    }
    :canceled_touch => tab.cancel_touch()
    :nothing => {}
  }
}

// Makes the whole gesture, and then leaves time for a slip to finish.
pub fn Gesture.make(self, tab: BrowserTab, hold: Duration = 200ms, rest: Duration = 700ms) {
  @begin(tab)
  wait(hold)
  @end(tab)
  wait(rest)
}

// Presses whatever is at this point of the window.
pub fn press_at(tab: BrowserTab, x: F64, y: F64, is_touch: Bool = false) {
  surface = css(if tab.count(css("dialog")) == 1 { "dialog" } else { "body" })
  corner = tab.bounding_box(surface)
  if is_touch {
    tab.finger_down(surface, x - corner.x, y - corner.y)
    tab.finger_up()
  } else {
    tab.point_at(surface, x - corner.x, y - corner.y)
    tab.pointer_down()
    tab.pointer_up()
  }
}
