// Plays a game's beats out in time.
import ./game { Beat, Game, Progress, whole }

// Fast only hurries the waiting, and leaves the player as long as ever to let go.
pub table Pace | label: Str | turn_ms: F64 | poise_scale: F64 {
  slow         | "Slow"     | 320.0        | 2.5
  steady       | "Steady"   | 150.0        | 1.0
  fast         | "Fast"     | 45.0         | 1.0
}

// The milliseconds in which to let go at one tooth of a slip. Nobody can be asked to be quicker.
pub type Pause = F64 where it >= 300.0

pub data Tempo { pace: Pace, poise_ms: Pause }

fn Tempo.length(self, beat: Beat) -> F64 {
  // No pace takes that time away.
  claim if beat == :poised { result >= 300.0 }

  match beat {
    :turning => @pace.turn_ms
    :lifting | :dropping => 100.0
    :slipping => 140.0
    :poised => @poise_ms * @pace.poise_scale
  }
}

// Plays `ms` more of a game that's `part` of the way through a beat, and returns the new part.
pub fn advance(edit game: Game, part: F64, ms: F64, tempo: Tempo) -> F64 {
  var elapsed = part * tempo.length(game.beat) + ms
  loop {
    // A gear only stays poised while the player has a choice to make.
    if game.is_ready_to_drop() or game.is_stuck() {
      elapsed = 0.0
    } else if elapsed >= tempo.length(game.beat) {
      elapsed -= tempo.length(game.beat)
    } else {
      return elapsed / tempo.length(game.beat)
    }

    game.finish_beat()
  }
}

// The train runs evenly, and the clutch's moves start and end gently.
pub fn progress(beat: Beat, part: F64) -> Progress {
  eased = if beat == :turning { part } else { part * part * (3.0 - 2.0 * part) }
  (eased * F64(whole)).to_int_clamped(0, whole)
}
