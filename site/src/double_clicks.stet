// Next clock or a dialog can be just where the clutch button is about to appear. The second half of
// a double click there mustn't cost a slip.
import ./events

// Two presses that are closer together than this are taken for a double click.
const double_click_ms = 500.0

// The last press of a pointer on anything but the clutch button.
var other_press: PointerEvent? = none

// A div that notes every press inside it. A pointerdown never leaves a dialog, so a dialog has to
// pass those to `note` itself.
pub view Watched(children: view(), ...div) {
  <div
    on.pointerdown={note(event)}
    // While another mouse button is down, a press makes no pointerdown. Other mousedowns are left
    // out, since a finger's comes late, as it lifts.
    on.mousedown={if events.is_other_button_down(event.handle) { note(event) }}
    ...
  >
    children()
  </div>
}

// Two quick presses on the clutch button itself are both meant for it.
pub fn note(press: PointerEvent) {
  if not events.is_within(press.handle, "#clutch") { @other_press = press }
}

// Whether this press on the clutch button comes just after one on something that was in its place.
pub fn is_ended_by(press: PointerEvent) -> Bool {
  first = @other_press else return false
  x = press.x + first.client_x - press.client_x
  y = press.y + first.client_y - press.client_y
  press.time_stamp - first.time_stamp < double_click_ms
    and 0.0 <= x <= press.width
    and 0.0 <= y <= press.height
}
