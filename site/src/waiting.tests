import ./circuits { final_reach }
import ./clocks
import ./clutches { Limits, Slip }
import ./samples { Wear, run_until_still }
import ./timing { Tempo }
import ./train { Gear }
import ./planner

type Step = press | release | tap | choose_a | choose_b | beat | three_beats | skip

fn take_step(edit game: Game, step: Step) {
  match step {
    :press => game.press()
    :release => game.release()
    :tap => {
      game.press()
      game.release()
    }
    :choose_a => game.choose(0)
    :choose_b => game.choose(1)
    :beat => game.finish_beat()
    :three_beats => for _ in 0..3 { game.finish_beat() }
    :skip => skip(edit game)
  }
}

fn two_clutches(a: Limits, b: Limits) -> Game {
  Game([Gear { teeth: 16 }, Gear { teeth: 8, seat: 1 }, Gear { teeth: 24, seat: 9 }], [a, b])
}

// Lets go, and watches frame by frame until there's nothing more to wait for.
fn after_waiting(take game: Game) -> Game {
  game.release()
  var part = 0.0
  while game.is_lift_due or game.status() is not :stopped | :oiled {
    part = timing.advance(edit game, part, 40.0, Tempo { pace: :fast, poise_ms: 300.0 })
  }

  game
}

test "at any instant, a skip ends where waiting would, on the teeth that were forecast" (
  steps: List<Step>,
  wear: [Wear; 2],
  is_pinned: Bool,
) {
  var game = two_clutches(wear[0].limits(), Limits { ..wear[1].limits(), is_pinned })
  for step in steps {
    take_step(edit game, step)
    var skipped = copy game
    skip(edit skipped)
    if game.status() is :stopped | :oiled {
      expect skipped == game
      continue
    }

    expect skipped == after_waiting(game)
    var later = copy skipped.train
    run_until_still(edit later)
    expect later.oily == skipped.train.oily
      and later.oily.size == final_reach(train_with_waiting_press(game))
  }
}

test "a press as a pinned gear drops is forecast and skipped too, as a slip of A" {
  var game = two_clutches(Limits { least: 2 }, Limits { is_pinned: true })
  skip(edit game)
  expect game.train.oily.size == 6 and game.slips.is_empty()
  for step in [Step.choose_b, :tap, :three_beats, :beat] { take_step(edit game, step) }

  expect game.beat == :dropping and final_reach(train_with_waiting_press(game)) == 12
  game.press()
  expect final_reach(train_with_waiting_press(game)) == 18
  skip(edit game)
  expect game.slips == [Slip { clutch: 1, teeth: 1 }, Slip { clutch: 0, teeth: 2 }]
  expect game.train.oily.size == 18 and game.status() == :stopped and not game.is_held
}

test "every clock is won in par by following its hints and skipping each wait" {
  set_time_limit(120s)
  clock = clocks.all[each(0..clocks.all.size)]
  var game = clock.new_game()
  skip(edit game)
  for Slip { clutch, teeth } in planner.best_slips(game.train, game.clutches, []) {
    game.choose(clutch)
    game.press()
    while game.slip_if_released() < teeth { game.finish_beat() }
    skip(edit game)
  }

  expect game.status() == :oiled and game.slips.size == clock.par()
}
