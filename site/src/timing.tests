import ./clocks

const steady = Tempo { pace: :steady, poise_ms: 500.0 }

test "the gears turn as far at any frame rate" {
  frame_ms = each(4, 16, 100)
  var game = clocks.all[0].new_game(), part = 0.0
  for _ in 0..3200 / frame_ms { part = advance(edit game, part, F64(frame_ms), steady) }

  expect game.train.turned == 21 and (part - 1.0 / 3.0).abs() < 0.001
}

test "a poised gear starts to drop as soon as it's let go" {
  var game = clocks.all[0].new_game()
  game.press()
  part = advance(edit game, 0.0, 640.0, steady)
  expect game.beat == :poised and part == 0.5
  game.release()
  expect advance(edit game, part, 16.0, steady) == 0.0
  expect game.beat == :dropping and game.train.slipped == 1
}
