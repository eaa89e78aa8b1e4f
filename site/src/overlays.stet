// The dialogs. The clock stands still while one is open.
import icons { Icon }
import widgets/dialog
import ./clocks { Clock }
import ./double_clicks
import ./help { Help }
import ./play
import ./shelf { Shelf }
import ./workshop { Workshop }

pub table Overlay | title: Str {
  shelf           | "The shelf"
  workshop        | "The workshop"
  help            | "How to play"
}

var current: Overlay? = none

pub fn open(overlay: Overlay) {
  @current = overlay
  play.pause()
}

fn close() {
  @current = none
  play.resume()
}

fn choose(clock: Clock) {
  play.start(clock)
  close()
}

pub view Overlays() {
  overlay = @current else return

  <dialog.Dialog
    class="overlay-{overlay.name}"
    aria-label={overlay.title}
    on.close={close()}
    // A Space that's still held from the clutch mustn't press a button here.
    on.keydown={if event.key == " " and event.repeat { event.prevent_default() }}
    on.pointerdown={double_clicks.note(event)}
  >
    <header class="overlay-title">
      <h2>{overlay.title}</h2>
      <button class="ghost icon" aria-label="Close" on.click={close()}>
        <Icon name={icons.x}/>
      </button>
    </header>
    match overlay {
      :shelf => <Shelf on.choose={choose(value)}/>
      :workshop => <Workshop on.build={choose(value)}/>
      :help => <Help/>
    }
  </dialog.Dialog>
}
