import ./clocks

const steady = Tempo { pace: :steady, poise_ms: 500.0 }

test "the gears turn as far at any frame rate" {
  frame_ms = each(4, 16, 100)
  var game = clocks.all[0].new_game(), part = 0.0
  for _ in 0..3200 / frame_ms { part = advance(edit game, part, F64(frame_ms), steady) }

  expect game.train.turned == 21 and (part - 1.0 / 3.0).abs() < 0.001
}

test "a poised gear starts to drop as soon as it's let go" {
  var game = clocks.all[0].new_game()
  game.press()
  part = advance(edit game, 0.0, 640.0, steady)
  expect game.beat == :poised and part == 0.5
  game.release()
  expect advance(edit game, part, 16.0, steady) == 0.0
  expect game.beat == :dropping and game.train.slipped == [0, 1]
}

test "on every clock and at every pace, a hold pauses for 300 ms at each length that's a choice" {
  clock = clocks.all.get(each(0..=clocks.all.size)) else clocks.custom([32, 32])
  tempo = Tempo { pace: Pace.all[each(0..Pace.all.size)], poise_ms: clock.poise_ms }
  var game = clock.new_game(), part = 0.0
  clutch = each(0..clock.clutches.size)
  game.choose(clutch)
  game.press()
  for teeth in clock.clutches[clutch].least..(clock.clutches[clutch].most else 33) {
    var paused_ms = 0
    while game.train.slipped.sum() <= teeth {
      if game.beat == :poised and game.train.slipped.sum() == teeth { paused_ms += 1 }
      part = advance(edit game, part, 1.0, tempo)
    }

    expect paused_ms >= 300
  }
}
