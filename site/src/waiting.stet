// What comes of waiting, if the player lets go now and leaves the clutch alone.
import ./game { Game }
import ./train { Train }

// A press lifts its gear at the end of a turn, and may have a drop to wait for before that.
fn once_press_is_used(take game: Game) -> Game {
  if game.is_lift_due and game.beat == :dropping { game.finish_beat() }
  if game.is_lift_due { game.finish_beat() }
  game
}

// The train as it will stand just before it meshes for good. Its `final_reach` is what the advice
// promises.
pub fn train_if_left(game: Game) -> Train {
  if game.is_lift_due {
    once_press_is_used(game).train_if_released()
  } else {
    game.train_if_released()
  }
}
