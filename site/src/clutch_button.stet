// The clutch button and its keys: what takes hold of the clutch, and what lets go. play.stet keeps
// track of who is holding it.
import browser
import ./clutches { letter }
import ./double_clicks
import ./events { is_handler_at, is_left_button_down }
import ./play

pub view ClutchButton() {
  var pointers = Pointers {}
  live label = if play.holders.has(:click) { "Click to let go" } else { "Hold to slip" }

  <button
    id="clutch"
    class="clutch"
    class.held={play.game.is_held}
    class.wanted={play.status == :stopped}
    aria-label={@label}
    aria-description={if play.has_choice { some("Clutch {letter(play.chosen)}") } else { none }}
    autofocus
    on.pointerdown={@pointers.hear(event)}
    on.pointermove={@pointers.hear(event)}
    on.pointerup={@pointers.hear(event)}
    on.pointercancel={@pointers.hear(event)}
    on.lostpointercapture={@pointers.hear(event)}
    on.click={if not @pointers.account_for(event) { play.click() }}
    // A menu would interrupt a finger's long hold.
    on.contextmenu={event.prevent_default()}
    // Enter holds the clutch as Space does, in place of making a click.
    on.keydown.enter.prevent={if not event.repeat { play.hold(:enter) }}
  >
    {@label}
    <kbd>"Space"</kbd>
  </button>
}

// Space works the clutch wherever the focus is, until there's nothing left to oil.
pub fn key_down(event: KeyEvent) {
  if event.key != " " or (play.status == :oiled and not event.repeat) { return }
  event.prevent_default()
  if not event.repeat { play.hold(:space) }
}

// The page calls this, since the focus may have left the button while a key was down.
pub fn key_up(event: KeyEvent) {
  if event.key == "Enter" { play.let_go(:enter) }

  // This hears keys from inside a dialog too, where Space has to go on pressing buttons.
  if event.key == " " and play.holders.has(:space) {
    event.prevent_default()
    play.let_go(:space)
  }
}

// Of a mouse's buttons, only this one works the clutch. A finger or a pen has the same number.
const left_button = 0

// What a pointer has done. If it's lost, no release or click will come from it.
type Change = pressed | released | lost

fn change_in(event: PointerEvent) -> Change? {
  match try events.name(event.handle) {
    "pointerdown" => :pressed
    "pointerup" => :released
    "pointercancel" => :lost

    // A mouse's release can go unheard, as it does in a menu of the browser's.
    "lostpointercapture" if not is_left_button_down(event.handle) => :lost

    // While another mouse button is down, the left one's release and press come as moves. That
    // press may be heard from off the clutch button, where it doesn't count.
    "pointermove" if event.button != left_button => none
    "pointermove" if not is_left_button_down(event.handle) => :released
    "pointermove" if is_handler_at(event.handle, event.client_x, event.client_y) => :pressed
    else => none
  }
}

// The mouse and the fingers on the button.
type Pointers {
  last_press: PointerEvent? = none,
  // The last release, while a click may still come of it.
  last_release: PointerEvent? = none,
}

fn Pointers.hear(edit self, event: PointerEvent) {
  change = change_in(event) else return
  if change == :pressed {
    @last_press = event
    follow(event)
    if event.button == left_button and not double_clicks.is_ended_by(event) {
      play.hold(:pointer(event.id))
    }
  } else {
    if change == :released and @may_click(event) { @last_release = event }
    play.let_go(:pointer(event.id))
  }
}

// A pointer that slides off the button still has to be heard letting go. Stet sees to that from a
// pointerdown, for any element with a pointermove handler, but not for a press that came as a move.
fn follow(press: PointerEvent) {
  if events.name(press.handle) == "pointermove" and events.handler(press.handle) is some(button) {
    button.set_pointer_capture(press.id)
  }
}

// A pointer's click comes within this time of its release, and within this many pixels.
const click_ms = 500.0
const fingertip = 32.0

fn are_near(a: PointerEvent, b: PointerEvent) -> Bool {
  (a.client_x - b.client_x).hypot(a.client_y - b.client_y) <= fingertip
}

// Another mouse button makes no click, and nor does a finger that has slid.
fn Pointers.may_click(self, release: PointerEvent) -> Bool {
  has_slid = release.touch and @last_press is some(press) and not are_near(press, release)
  release.button == left_button and not has_slid
}

// Whether this click is the end of a pointer's hold, which mustn't be taken for a second slip. A
// screen reader's click may look just the same, so only its time and place tell. A release accounts
// for one click at most.
fn Pointers.account_for(edit self, click: PointerEvent) -> Bool {
  release = @last_release.take() else return false
  click.time_stamp - release.time_stamp < click_ms and are_near(click, release)
}
