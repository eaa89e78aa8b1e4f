// What takes the clutch button's place at the end, and the choice of pace.
import ./overlays
import ./play
import ./shelf { Drops }
import ./timing { Pace }

pub view Finish() {
  <div class="finish">
    <Drops slips={play.slip_count} par={play.par}/>
    if play.clock.next() is some(next) {
      <button class="primary" autofocus on.click={play.start(next)}>"Next clock"</button>
    } else {
      <button class="primary" autofocus on.click={overlays.open(:shelf)}>"See the shelf"</button>
    }
  </div>
}

pub view PaceSwitch() {
  <div class="segmented" role="group" aria-label="Pace">
    for pace in Pace.all {
      <button aria-pressed={play.pace == pace} on.click={play.set_pace(pace)}>{pace.label}</button>
    }
  </div>
}
