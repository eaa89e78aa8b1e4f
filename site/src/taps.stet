// Taps on a button. A browser makes no click while two fingers are down, and no pointer events once
// it has taken one over to scroll, so this goes by touch events.
import browser
import ./events

pub type Taps {
  // For each finger that came down on the button, whether it has stayed on it.
  has_stayed: Map<Int, Bool>,
}

pub fn Taps.new() -> Taps { Taps { has_stayed: Map() } }

// Takes each of the button's touch events, and returns true if this one ends a tap.
pub fn Taps.hear(edit self, heard: BasicEvent) -> Bool {
  event = browser.event_of(heard.handle)?.as<TouchEvent>() else return false
  var is_tap = false
  for touch in event.changed_touches {
    finger = touch.identifier
    is_on_button = events.is_handler_at(heard.handle, touch.client_x, touch.client_y)
    if event.type == "touchstart" {
      if is_on_button { @has_stayed[finger] = true }
    } else if @has_stayed.swap_remove(finger) is some(had_stayed) {
      if event.type == "touchmove" { @has_stayed[finger] = had_stayed and is_on_button }
      if event.type == "touchend" {
        if had_stayed and is_on_button { is_tap = true }

        // A lone finger would make a click as well.
        if event.cancelable { event.prevent_default() }
      }
    }
  }

  is_tap
}
