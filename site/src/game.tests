import ./samples { Wear }

fn new_game(limits: Limits = Limits {}) -> Game {
  Game([Gear { teeth: 24 }, Gear { teeth: 16, seat: 3 }], [limits])
}

fn teeth_slipped(game: Game) -> List<Int> { game.slips.map(slip => slip.teeth) }

fn play(edit game: Game, beats: Int) {
  for _ in 0..beats { game.finish_beat() }
}

test "a tap that's over before the beat ends slips one tooth" {
  var game = new_game()
  game.press()
  game.release()
  play(edit game, 20)
  expect teeth_slipped(game) == [1] and game.train.slipped[1] == 1
}

test "a hold is one slip, however many teeth it lets by" {
  var game = new_game()
  game.press()
  play(edit game, 11)
  expect game.beat == :poised and game.slip_if_released() == 5 and game.status() == :lifted
  game.release()
  play(edit game, 20)
  expect teeth_slipped(game) == [5] and game.train.slipped[1] == 5
}

test "a worn clutch sticks after a tap, and drops back once if it's held too long" {
  var game = new_game(limits: Limits { least: 3, most: 6 })
  game.press()
  game.release()
  play(edit game, 20)
  game.press()
  play(edit game, 60)
  expect teeth_slipped(game) == [3, 6] and game.beat == :turning
}

test "the clutch does nothing once every tooth is oiled" {
  var game = Game([Gear { teeth: 9 }, Gear { teeth: 8 }], [Limits {}])
  play(edit game, 72)
  game.press()
  play(edit game, 10)
  expect game.status() == :oiled and game.slips.is_empty()
}

type Step = press | release | beat | three_beats

test "letting go gives the slip that was shown" (steps: List<Step>, wear: Wear) {
  limits = wear.limits()
  var game = new_game(limits: limits)
  for step in steps {
    match step {
      :press => game.press()
      :release => game.release()
      :beat => game.finish_beat()
      :three_beats => play(edit game, 3)
    }

    if game.status() != :lifted { continue }
    var released = copy game
    released.release()
    while released.beat != :turning { released.finish_beat() }
    expect teeth_slipped(released) == teeth_slipped(game) + [game.slip_if_released()]
    expect released.train.slipped[1] == teeth_slipped(released).sum()
    expect released.train.contact(1) == game.train_without_waiting_press().contact(1)
    expect teeth_slipped(released).all(slip => limits.least <= slip <= (limits.most else slip))
  }
}

// A is on gear 2, B on gear 3 and C on gear 4.
fn three_clutches(b: Limits, c: Limits) -> Game {
  gears = [
    Gear { teeth: 24 },
    Gear { teeth: 16, seat: 3 },
    Gear { teeth: 8, driver: 1, seat: 5 },
    Gear { teeth: 16, driver: 1, seat: 9 },
    Gear { teeth: 8, seat: 12 },
  ]
  Game(gears, [Limits { least: 2 }, b, c])
}

const pinned = Limits { least: 3, most: 4, is_pinned: true }

test "choosing does nothing from a press until that gear is back in mesh" {
  var game = three_clutches(pinned, Limits {})
  game.choose(2)
  game.press()
  game.release()
  while game.slips.is_empty() {
    game.choose(1)
    expect game.chosen == 2
    game.finish_beat()
  }

  expect game.chosen == 2 and game.train.slipped == [0, 0, 0, 0, 1]
  game.choose(1)
  expect game.chosen == 1
}

test "a pin is spent by a slip that gains nothing, and a press as it drops works A" {
  var game = three_clutches(pinned, pinned)
  game.choose(1)
  game.press()
  game.release()
  while game.beat != :dropping { game.finish_beat() }

  expect game.train.is_dry(3) and not game.is_spent(1)
  game.press()
  game.release()
  play(edit game, 30)
  expect game.slips == [Slip { clutch: 1, teeth: 3 }, Slip { clutch: 0, teeth: 2 }]
  game.choose(1)
  expect game.chosen == 0 and game.is_spent(1) and not game.is_spent(2)
}

type Choice = Int where 0 <= it <= 2

// This watches only the gears, and keeps its own note of the choice and the pins.
test "only the chosen gear lifts, and a pinned one only once" (
  steps: List<(Step, Choice?)>,
  wear: [Wear; 2],
  pins: [Bool; 2],
) {
  var game = three_clutches(
    Limits { ..wear[0].limits(), is_pinned: pins[0] },
    Limits { ..wear[1].limits(), is_pinned: pins[1] },
  )
  var chosen = 0, spent = List<Int>(), is_busy = false, is_pressed_again = false
  for (step, choice) in steps {
    if choice is some(clutch) {
      game.choose(clutch)
      if not is_busy and not spent.has(clutch) { chosen = clutch }
    }

    if step == :press and not game.is_held {
      is_busy = true
      if game.beat == :dropping { is_pressed_again = true }
    }

    match step {
      :press => game.press()
      :release => game.release()
      :beat | :three_beats => for _ in 0..(if step == :beat { 1 } else { 3 }) {
        was_out = game.train.lifted is not none
        game.finish_beat()
        if game.train.is_oiled() { return }
        if game.train.lifted is some(gear) {
          expect gear == 2 + chosen
        } else if was_out {
          is_busy = replace(edit is_pressed_again, false)
          if chosen > 0 and pins[chosen - 1] { spent.push(replace(edit chosen, 0)) }
        }
      }
    }

    expect game.chosen == chosen
  }
}
