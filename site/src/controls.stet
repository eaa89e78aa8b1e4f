// The clutch button, what takes its place at the end, and the choice of pace.
import ./overlays
import ./play
import ./shelf { Drops }
import ./timing { Pace }

pub view ClutchButton() {
  // A pointer's hold ends in a click, which mustn't be taken for a second slip.
  var expects_click = false

  fn grab(event: PointerEvent) {
    if event.button != 0 { return }
    @expects_click = true
    play.hold(:pointer(event.id))
  }

  fn cancel(event: PointerEvent) {
    @expects_click = false
    play.let_go(:pointer(event.id))
  }

  fn click() {
    if not @expects_click { play.tap() }
    @expects_click = false
  }

  <button
    id="clutch"
    class="clutch"
    class.held={play.game.is_held}
    class.wanted={play.status == :stopped}
    aria-label="Hold to slip"
    autofocus
    on.pointerdown={grab(event)}
    // With this handler, the button follows a pointer that slides off it.
    on.pointermove={}
    on.pointerup={play.let_go(:pointer(event.id))}
    on.pointercancel={cancel(event)}
    on.contextmenu={event.prevent_default()}
    on.keydown.enter.prevent={if not event.repeat { play.hold(:enter) }}
    on.click={click()}
  >
    "Hold to slip"
    <kbd>"Space"</kbd>
  </button>
}

// Space works the clutch wherever the focus is, until there's nothing left to oil.
pub fn key_down(event: KeyEvent) {
  if event.key != " " or (play.status == :oiled and not event.repeat) { return }
  event.prevent_default()
  if not event.repeat { play.hold(:space) }
}

pub fn key_up(event: KeyEvent) {
  if event.key == "Enter" { play.let_go(:enter) }

  // This hears keys from inside a dialog too, where Space has to go on pressing buttons.
  if event.key == " " and play.holders.has(:space) {
    event.prevent_default()
    play.let_go(:space)
  }
}

pub view Finish() {
  <div class="finish">
    <Drops slips={play.slip_count} par={play.par}/>
    if play.clock.next() is some(next) {
      <button class="primary" autofocus on.click={play.start(next)}>"Next clock"</button>
    } else {
      <button class="primary" autofocus on.click={overlays.open(:shelf)}>"See the shelf"</button>
    }
  </div>
}

pub view PaceSwitch() {
  <div class="segmented" role="group" aria-label="Pace">
    for pace in Pace.all {
      <button aria-pressed={play.pace == pace} on.click={play.set_pace(pace)}>{pace.label}</button>
    }
  </div>
}
