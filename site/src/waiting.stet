// What comes of waiting, if the player lets go now and leaves the clutch alone.
import ./circuits { final_reach }
import ./clutches { Slip }
import ./game { Game, Status, oil_rests_at_its_reach }
import ./train { Train }

// A press lifts its gear at the end of a turn, and may have a drop to wait for before that.
fn once_press_is_used(take game: Game) -> Game {
  if game.is_lift_due and game.beat == :dropping { game.finish_beat() }
  if game.is_lift_due { game.finish_beat() }
  game
}

// The forecast is how many teeth the advice says that the oil will reach.
spec fn forecast(game: Game) -> Int { once_press_is_used(game).reach_without_waiting_press() }

// The train as it will stand just before it meshes for good, after the slip of any waiting press.
pub fn train_with_waiting_press(game: Game) -> Train {
  claim final_reach(result) == forecast(game)

  if game.is_lift_due {
    once_press_is_used(game).train_without_waiting_press()
  } else {
    game.train_without_waiting_press()
  }
}

// Time alone never changes the forecast, unless the gear is held out for another tooth.
pub proof fn forecast_stands(now: Game) {
  claim if after_beat(now) returns next {
    if once_press_is_used(now) returns before {
      if once_press_is_used(next) returns after {
        after.reach_without_waiting_press() == before.reach_without_waiting_press()
          or (now.is_held and now.beat == :poised and next.beat == :slipping)
      }
    }
  }
}

fn after_beat(take game: Game) -> Game {
  game.finish_beat()
  game
}

// Whether the advice has a forecast that's still to come true.
pub fn is_waiting(status: Status) -> Bool { status is :spreading | :lifted }

// Lets go, and plays every beat of the wait at once.
pub fn skip(edit game: Game) {
  claim game.status() is :stopped | :oiled
  claim if old game.status() is :stopped | :oiled {
    identical(game, old game)
  } else {
    game.train.oily.size == forecast(old game) and not game.is_lift_due
  }

  // It costs nothing. The only slips that it counts are those that the player had pressed for.
  claim game.slips[..old game.slips.size] == old game.slips
  spec pressed_for =
    old game.slips.size + Int(old game.beat != :turning) + Int(old game.is_lift_due)
  claim game.slips.size <= pressed_for
  claim if old game.beat == :turning and not old game.is_lift_due { game.chosen == old game.chosen }

  // Nor is it a way out of one, unless the clock is won before the gear lifts.
  claim game.slips.size == pressed_for or game.is_lift_due or game.status() == :oiled

  // A slip that's under way ends at the length that was shown.
  claim if old game.beat != :turning {
    game.slips.get(old game.slips.size)
      == Slip { clutch: old game.chosen, teeth: old game.slip_if_released() }
  }

  // It's still the same clock, so a win is held to the same par.
  claim game.train.gears == old game.train.gears and game.clutches == old game.clutches

  if not is_waiting(game.status()) { return }
  game = once_press_is_used(game)
  game.release()
  spec start = game
  while is_waiting(game.status()) {
    invariant not game.is_held
      and not game.is_lift_due
      and game.reach_without_waiting_press() == start.reach_without_waiting_press()
    invariant if start.status() == :oiled { game.status() == :oiled }
    invariant if start.beat == :turning {
      game.beat == :turning and game.slips == start.slips and game.chosen == start.chosen
    } else if game.beat == :turning {
      game.slips == start.slips + [Slip { clutch: start.chosen, teeth: start.slip_if_released() }]
    } else {
      game.slips == start.slips
        and game.chosen == start.chosen
        and game.slip_if_released() == start.slip_if_released()
    }

    game.finish_beat()
  }

  proof oil_rests_at_its_reach(game)
}
