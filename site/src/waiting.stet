// What comes of waiting, if the player lets go now and leaves the clutch alone.
import ./game { Game, Status }
import ./train { Train }

// A press lifts its gear at the end of a turn, and may have a drop to wait for before that.
fn once_press_is_used(take game: Game) -> Game {
  if game.is_lift_due and game.beat == :dropping { game.finish_beat() }
  if game.is_lift_due { game.finish_beat() }
  game
}

// The train as it will stand just before it meshes for good. Its `final_reach` is what the advice
// promises.
pub fn train_if_left(game: Game) -> Train {
  if game.is_lift_due {
    once_press_is_used(game).train_if_released()
  } else {
    game.train_if_released()
  }
}

// Whether the advice has a promise that's still to come true.
pub fn is_waiting(status: Status) -> Bool { status is :spreading | :lifted }

// Lets go, and plays every beat of the wait at once.
pub fn skip(edit game: Game) {
  if not is_waiting(game.status()) { return }
  game = once_press_is_used(game)
  game.release()
  while is_waiting(game.status()) { game.finish_beat() }
}
