import ./samples { Wear }

fn new_game(clutch: Clutch = Clutch {}) -> Game {
  Game([Gear { teeth: 24 }, Gear { teeth: 16, seat: 3 }], [clutch])
}

fn teeth_slipped(game: Game) -> List<Int> { game.slips.map(slip => slip.teeth) }

fn play(edit game: Game, beats: Int) {
  for _ in 0..beats { game.finish_beat() }
}

test "a tap that's over before the beat ends slips one tooth" {
  var game = new_game()
  game.press()
  game.release()
  play(edit game, 20)
  expect teeth_slipped(game) == [1] and game.train.slipped[1] == 1
}

test "a hold is one slip, however many teeth it lets by" {
  var game = new_game()
  game.press()
  play(edit game, 11)
  expect game.beat == :poised and game.slip_if_released() == 5 and game.status() == :lifted
  game.release()
  play(edit game, 20)
  expect teeth_slipped(game) == [5] and game.train.slipped[1] == 5
}

test "a worn clutch sticks after a tap, and drops back once if it's held too long" {
  var game = new_game(clutch: Clutch { least: 3, most: 6 })
  game.press()
  game.release()
  play(edit game, 20)
  game.press()
  play(edit game, 60)
  expect teeth_slipped(game) == [3, 6] and game.beat == :turning
}

test "the clutch does nothing once every tooth is oiled" {
  var game = Game([Gear { teeth: 9 }, Gear { teeth: 8 }], [Clutch {}])
  play(edit game, 72)
  game.press()
  play(edit game, 10)
  expect game.status() == :oiled and game.slips.is_empty()
}

type Step = press | release | beat | three_beats

test "letting go gives the slip that was shown" (steps: List<Step>, wear: Wear) {
  clutch = wear.clutch()
  var game = new_game(clutch: clutch)
  for step in steps {
    match step {
      :press => game.press()
      :release => game.release()
      :beat => game.finish_beat()
      :three_beats => play(edit game, 3)
    }

    if game.status() != :lifted { continue }
    var released = copy game
    released.release()
    while released.beat != :turning { released.finish_beat() }
    expect teeth_slipped(released) == teeth_slipped(game) + [game.slip_if_released()]
    expect released.train.slipped[1] == teeth_slipped(released).sum()
    expect released.train.contact(1) == game.train_if_released().contact(1)
    expect teeth_slipped(released).all(slip => clutch.least <= slip <= (clutch.most else slip))
  }
}
