// The clock that's on the bench, and the attempt that's under way.
import ./clocks
import ./layout
import ./timing { Pace, Tempo }

pub var clock = clocks.all[0]
pub var game = clocks.all[0].new_game()
pub var pace = Pace.steady
var beat_part = 0.0

pub live wheels = layout.place(@clock.gears())
pub live pose = @game.pose(timing.progress(@game.beat, @beat_part))

// The game is written on every frame. Views follow this, which only changes when a tooth turns.
pub live train = @game.train

task run {
  var last_frame = await Window.next_frame()
  loop {
    now = await Window.next_frame()

    // A hidden tab gets no frames, so a long gap counts as a short one.
    ms = min(now - last_frame, 100.0)
    last_frame = now
    @beat_part =
      timing.advance(edit @game, @beat_part, ms, Tempo { pace: @pace, poise_ms: @clock.poise_ms })
  }
}
