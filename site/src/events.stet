// What the browser's own event says, and Stet's leaves out. There are no rules here.
import browser

// The event's name, such as "pointerdown".
pub fn name(handle: EventHandle) -> Text? { browser.event_of(handle)?.type }

// The mouse's buttons that are down, a bit for each, where the left one is 1.
fn buttons(handle: EventHandle) -> Int {
  browser.event_of(handle)?.as<MouseEvent>()?.buttons else 0
}

pub fn is_left_button_down(handle: EventHandle) -> Bool { (buttons(handle) & 1) == 1 }

pub fn is_other_button_down(handle: EventHandle) -> Bool { buttons(handle) > 1 }

// Whether the event happened on or inside an element that this selector matches.
pub fn is_within(handle: EventHandle, selector: Str) -> Bool {
  browser.event_of(handle)?.target?.as<browser.Element>()?.closest(selector) is not none
}

// The element that's handling the event.
pub fn handler(handle: EventHandle) -> browser.Element? {
  browser.event_of(handle)?.current_target?.as<browser.Element>()
}

// Whether the handler is at this point of the window, with nothing over it, such as a dialog.
pub fn is_handler_at(handle: EventHandle, x: F64, y: F64) -> Bool {
  handler(handle)?.contains(document.element_from_point(x, y)) == true
}
