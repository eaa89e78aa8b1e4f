// What only the browser's own events say, when several fingers or mouse buttons are down.
import browser

// Whether the element that's handling an event is at this point of the window, and isn't covered
// there, as it is by a dialog.
pub fn is_handler_at(handle: EventHandle, x: F64, y: F64) -> Bool {
  handler(handle)?.contains(document.element_from_point(x, y)) == true
}

fn handler(handle: EventHandle) -> browser.Element? {
  browser.event_of(handle)?.current_target?.as<browser.Element>()
}

// Sends the handler the rest of this pointer's events, wherever it goes.
pub fn capture(handle: EventHandle, pointer: Int) {
  if handler(handle) is some(element) { element.set_pointer_capture(pointer) }
}

// The mouse's buttons that are down, a bit for each, where the left one is 1.
fn buttons(handle: EventHandle) -> Int {
  browser.event_of(handle)?.as<MouseEvent>()?.buttons else 0
}

pub fn is_left_button_down(handle: EventHandle) -> Bool { (buttons(handle) & 1) == 1 }

pub fn is_other_button_down(handle: EventHandle) -> Bool { buttons(handle) > 1 }

// Taps on a button. A browser makes no click while two fingers are down, and no pointer events once
// it has taken one over to scroll, so this goes by touch events.
pub type Taps {
  // For each finger that came down on the button, whether it has stayed on it.
  has_stayed: Map<Int, Bool>,
}

pub fn Taps.new() -> Taps { Taps { has_stayed: Map() } }

// Takes each of the button's touch events, and returns true if this one ends a tap.
pub fn Taps.hear(edit self, heard: BasicEvent) -> Bool {
  event = browser.event_of(heard.handle)?.as<TouchEvent>() else return false
  var is_tap = false
  for touch in event.changed_touches {
    finger = touch.identifier
    is_on_button = is_handler_at(heard.handle, touch.client_x, touch.client_y)
    if event.type == "touchstart" {
      if is_on_button { @has_stayed[finger] = true }
    } else if @has_stayed.swap_remove(finger) is some(had_stayed) {
      if event.type == "touchmove" { @has_stayed[finger] = had_stayed and is_on_button }
      if event.type == "touchend" {
        if had_stayed and is_on_button { is_tap = true }

        // A lone finger would make a click as well.
        if event.cancelable { event.prevent_default() }
      }
    }
  }

  is_tap
}
