import ./clocks { CustomCount }
import ./game { Game }
import ./samples { Move, Sample, multiples, run_until_still }

test "the final reach is where the oil really ends up" (sample: Sample) {
  var train = sample.train()
  reach = final_reach(train)
  run_until_still(edit train)
  expect train.oily.size == reach
}

// Lets go, and runs the real gears to see how many teeth the oil gets to.
fn reach_after_letting_go(take game: Game) -> Int {
  game.release()
  while game.beat != :turning { game.finish_beat() }

  var train = copy game.train
  run_until_still(edit train)
  train.oily.size
}

// Waits, holds the clutch for some beats, and tries the forecast at each beat until the gear is in.
fn check_hold(edit game: Game, wait: Int, beats: Int) {
  for _ in 0..wait { game.finish_beat() }

  game.press()
  var held = 0
  loop {
    game.finish_beat()
    expect final_reach(game.train_without_waiting_press()) == reach_after_letting_go(game)
    if game.beat == :turning { break }
    if held == beats { game.release() }
    held += 1
  }

  game.release()
}

test "on every clock, the forecast during a hold comes true, though the oil was still spreading" {
  var game = clocks.all[each(0..clocks.all.size)].new_game()
  first = each(0..game.clutches.size)
  for _ in 0..each(0, 9, 17) { game.finish_beat() }

  expect game.status() == :spreading
  for i, (wait, beats) in [(0, 34), (40, 6), (25, 10), (60, 14)] {
    game.choose((first + i) % game.clutches.size)
    check_hold(edit game, wait, beats)
  }
}

test "the forecast during a hold comes true for five workshop gears, with any factor" {
  factor = each(1..=32)
  sizes = multiples(factor, 32).reversed()
  var game = clocks.custom(List.filled_by(5, i => CustomCount(sizes[i % sizes.size]))).new_game()
  expect shared_factor(game.train.gears) == factor
  for (wait, beats) in [(20, 2), (100, 6), (7, 2 * factor), (150, 10)] {
    check_hold(edit game, wait, beats)
  }
}

test "the forecast during a hold comes true in any game in the workshop" (
  a: CustomCount,
  b: CustomCount,
  more: List<CustomCount>,
  moves: [Move; 2],
) {
  var game = clocks.custom([a, b] + more[..min(more.size, 3)]).new_game()
  for move in moves { check_hold(edit game, move.wait, move.slip % 6) }
}

test "a slip gains nothing if the oil hasn't yet come to the clutch gear" {
  (wait, reach) = each((0, 12), (3, 24))
  var game = clocks.all[0].new_game()
  for _ in 0..wait { game.finish_beat() }

  game.press()
  game.finish_beat()
  expect final_reach(game.train_without_waiting_press()) == reach
    and reach_after_letting_go(game) == reach
}
