// The clutch button, what takes its place at the end, and the choice of pace.
import ./clutches { letter }
import ./overlays
import ./play
import ./pointers
import ./shelf { Drops }
import ./timing { Pace }

// Events that are closer together than this are taken for parts of one gesture.
const gesture_ms = 500.0

// A browser may place a tap's click this many pixels from where the finger lifted.
const fingertip = 32.0

// The last press of a pointer on anything but the clutch button.
var other_press: PointerEvent? = none

// The page calls this, and so does a dialog, whose presses the page doesn't hear.
pub fn pointer_down(event: PointerEvent) { @other_press = event }

// They call this too, since a mouse's second button makes no pointerdown.
pub fn mouse_down(event: PointerEvent) {
  if pointers.is_other_button_down(event.handle) { pointer_down(event) }
}

// Whether this press on the button ends a double click on something that was in its place, such as
// Next clock or a dialog.
fn ends_double_click(press: PointerEvent) -> Bool {
  first = @other_press else return false
  x = press.x + first.client_x - press.client_x
  y = press.y + first.client_y - press.client_y
  press.time_stamp - first.time_stamp < gesture_ms
    and 0.0 <= x <= press.width
    and 0.0 <= y <= press.height
}

fn are_near(a: PointerEvent, b: PointerEvent) -> Bool {
  (a.client_x - b.client_x).hypot(a.client_y - b.client_y) <= fingertip
}

// A screen reader's click may look just like a pointer's, so only its time and place tell.
fn comes_from(click: PointerEvent, release: PointerEvent) -> Bool {
  click.time_stamp - release.time_stamp < gesture_ms and are_near(click, release)
}

pub view ClutchButton() {
  var last_press: PointerEvent? = none

  // A pointer's release of the button, while a click may still come of it.
  var last_release: PointerEvent? = none
  live label = if play.holders.has(:click) { "Click to let go" } else { "Hold to slip" }

  fn grab(event: PointerEvent) {
    event.stop_propagation()
    @last_press = event
    if event.button == 0 and not ends_double_click(event) { play.hold(:pointer(event.id)) }
  }

  fn let_go(event: PointerEvent) {
    has_slid = event.touch and @last_press is some(press) and not are_near(press, event)
    if event.button == 0 and not has_slid { @last_release = event }
    play.let_go(:pointer(event.id))
  }

  // While another mouse button is down, the left one's press and release come as moves.
  fn follow(event: PointerEvent) {
    if event.button != 0 { return }
    if not pointers.is_left_button_down(event.handle) {
      let_go(event)
    } else if pointers.is_handler_at(event.handle, event.client_x, event.client_y) {
      pointers.capture(event.handle, event.id)
      grab(event)
    }
  }

  // A pointer's hold may end in a click, which mustn't be taken for a second slip.
  fn click(event: PointerEvent) {
    if @last_release.take() is some(release) and comes_from(event, release) { return }
    play.click()
  }

  <button
    id="clutch"
    class="clutch"
    class.held={play.game.is_held}
    class.wanted={play.status == :stopped}
    aria-label={@label}
    aria-description={if play.has_choice { some("Clutch {letter(play.chosen)}") } else { none }}
    autofocus
    on.pointerdown={grab(event)}
    // With this handler, the button follows a pointer that slides off it.
    on.pointermove={follow(event)}
    on.pointerup={let_go(event)}
    on.pointercancel={play.let_go(:pointer(event.id))}
    // A mouse's release can go unheard, as it does in a menu of the browser's.
    on.lostpointercapture={
      if not pointers.is_left_button_down(event.handle) { play.let_go(:pointer(event.id)) }
    }
    on.mousedown={event.stop_propagation()}
    on.contextmenu={event.prevent_default()}
    on.keydown.enter.prevent={if not event.repeat { play.hold(:enter) }}
    on.click={click(event)}
  >
    {@label}
    <kbd>"Space"</kbd>
  </button>
}

// Space works the clutch wherever the focus is, until there's nothing left to oil.
pub fn key_down(event: KeyEvent) {
  if event.key != " " or (play.status == :oiled and not event.repeat) { return }
  event.prevent_default()
  if not event.repeat { play.hold(:space) }
}

pub fn key_up(event: KeyEvent) {
  if event.key == "Enter" { play.let_go(:enter) }

  // This hears keys from inside a dialog too, where Space has to go on pressing buttons.
  if event.key == " " and play.holders.has(:space) {
    event.prevent_default()
    play.let_go(:space)
  }
}

pub view Finish() {
  <div class="finish">
    <Drops slips={play.slip_count} par={play.par}/>
    if play.clock.next() is some(next) {
      <button class="primary" autofocus on.click={play.start(next)}>"Next clock"</button>
    } else {
      <button class="primary" autofocus on.click={overlays.open(:shelf)}>"See the shelf"</button>
    }
  </div>
}

pub view PaceSwitch() {
  <div class="segmented" role="group" aria-label="Pace">
    for pace in Pace.all {
      <button aria-pressed={play.pace == pace} on.click={play.set_pace(pace)}>{pace.label}</button>
    }
  </div>
}
