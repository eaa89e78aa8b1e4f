// The clock that's on the bench, and the attempt that's under way.
import ./circuits
import ./clocks { Clock }
import ./clutches { Slip }
import ./layout
import ./planner
import ./records
import ./timing { Pace, Tempo }
import ./waiting

pub type Holder = space | enter | pointer(Int) | click

pub var clock = records.first_unoiled()
pub var game = @clock.new_game()
pub var pace = Pace.steady
var beat_part = 0.0
var is_paused = false

// The best slips from here, if the player has asked for them since the last slip.
pub var hint: List<Slip>? = none

// The clutch is held for as long as any key or finger is on it, or from one click to the next.
pub var holders = Set<Holder>()

pub live par = @clock.par()
pub live has_choice = @clock.clutches.size > 1
pub live wheels = layout.place(@clock.gears())
pub live poses = @game.poses(timing.progress(@game.beat, @beat_part))

// The part that's left of the time in which to let go at this tooth.
pub live time_left = match @game.beat {
  :poised => 1.0 - @beat_part
  :lifting | :slipping => 1.0
  :turning | :dropping => 0.0
}

// The game is written on every frame. Views follow these, which change at most once a beat.
pub live train = @game.train
pub live chosen = @game.chosen
pub live clutch_gear = @game.clutch_gear()
pub live spent = List.filled_by(@game.clutches.size, clutch => @game.is_spent(clutch))
pub live status = @game.status()
pub live can_skip = waiting.is_waiting(@status)
pub live slip_count = @game.slips.size
live forecast_train = waiting.train_with_waiting_press(@game)
pub live forecast = circuits.final_reach(@forecast_train)

pub fn start(next: Clock) {
  @clock = next
  @game = next.new_game()
  @beat_part = 0.0
  @holders = Set<Holder>()
}

pub fn start_over() { start(copy @clock) }

pub fn set_pace(next: Pace) { @pace = next }

pub fn choose(clutch: Int) { @game.choose(clutch) }

pub fn skip() {
  if not @can_skip { return }
  let_go_of_all()
  waiting.skip(edit @game)
  @beat_part = 0.0
}

pub fn ask_for_hint() {
  if @status == :stopped {
    @hint = planner.best_slips(@train, @game.clutches, @game.slips)
  }
}

task forget_hint {
  run while @status != :stopped

  @hint = none
}

// Keys aren't heard while a dialog is open, so this lets go of them.
pub fn pause() {
  @is_paused = true
  let_go_of_all()
}

pub fn resume() { @is_paused = false }

// A key or a pointer takes a click's hold over, so that letting go of it is enough.
pub fn hold(holder: Holder) {
  @holders.swap_remove(:click)
  @holders.add(holder)
  @game.press()
}

pub fn let_go(holder: Holder) {
  @holders.swap_remove(holder)
  if @holders.is_empty() { @game.release() }
}

// A screen reader's click has no length, so one takes hold and the next lets go.
pub fn click() {
  if @holders.is_empty() { hold(:click) } else { let_go(:click) }
}

fn let_go_of_all() {
  @holders = Set<Holder>()
  @game.release()
}

// A key that's let go in another window is never reported.
task release_on_blur {
  loop {
    await Window.wait_for(["blur"])
    let_go_of_all()
  }
}

task keep_record {
  run while @status == :oiled

  records.note(@clock, @slip_count)
}

task run {
  run while not @is_paused

  var last_frame = await Window.next_frame()
  loop {
    now = await Window.next_frame()

    // A hidden tab gets no frames, so a long gap counts as a short one.
    ms = min(now - last_frame, 100.0)
    last_frame = now
    @beat_part =
      timing.advance(edit @game, @beat_part, ms, Tempo { pace: @pace, poise_ms: @clock.poise_ms })

    // With nothing left to let go of, the next click has to start a new slip.
    if @game.is_press_spent() { let_go(:click) }
  }
}
