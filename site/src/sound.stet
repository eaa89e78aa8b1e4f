// The clock's noises. They're off until the player asks for them.
import browser
import ./play

// A phrase of the Westminster chime, in hertz.
const chime = [659.3, 830.6, 740.0, 493.9]

pub var is_on = false

// A browser allows sound only after a click or a key press, so this is made at the first one.
var audio: AudioContext? = none

live teeth_turned = play.train.turned
live teeth_oiled = play.train.oily.size

pub fn toggle() {
  if @audio is none and window.supports("AudioContext") { @audio = AudioContext() }
  @is_on = not @is_on
}

task tick {
  run while @is_on
  restart on @teeth_turned

  if play.train.lifted is not none {
    play_note(900.0, 300.0, seconds: 0.06, volume: 0.25)
  } else if play.train.squeaks(play.clutch_gear) and Random.below(5) == 0 {
    pitch = 1500.0 + F64(Random.below(600))
    play_note(pitch, pitch * 1.5, seconds: 0.18, volume: 0.03)
  } else {
    play_note(420.0, 200.0, seconds: 0.025, volume: 0.03)
  }
}

// The drips rise in pitch as the clock fills.
task drip {
  run while @is_on
  restart on @teeth_oiled

  pitch = 330.0 + 330.0 * F64(@teeth_oiled) / F64(play.train.tooth_count())
  play_note(pitch, pitch * 2.0, seconds: 0.14, volume: 0.1)
}

task ring {
  run while @is_on and play.status == :oiled

  for pitch in chime {
    await sleep(380ms)
    play_note(pitch, pitch, seconds: 2.0, volume: 0.18)
  }
}

// Plays a note that slides from one pitch to another as it dies away.
fn play_note(from: F64, to: F64, seconds: F64, volume: F64) {
  context = @audio else return
  start = context.current_time
  tone = OscillatorNode(context, type: :triangle)
  tone.frequency.set_value_at_time(from, start)
  tone.frequency.exponential_ramp_to_value_at_time(to, start + seconds)
  loudness = GainNode(context)
  loudness.gain.set_value_at_time(volume, start)
  loudness.gain.exponential_ramp_to_value_at_time(0.001, start + seconds)
  tone.connect(loudness)
  loudness.connect(context.destination)
  tone.start(start)
  tone.stop(start + seconds)
}
