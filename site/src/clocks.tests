import ./planner { best_slips }
import ./samples { has_room, play_out, run_until_still }
import ./train { Train }

// Each is the number of doublings that take one circuit to all of them.
expect all.map(clock => clock.par()) == [1, 2, 2, 1, 3, 2, 3, 3, 3, 4, 4, 4, 3, 3, 3, 4, 4, 4]
expect Set.of(all.map(clock => clock.name)).size == all.size

// A clock's name, its first two gears, and then each clutch's gear, driver and limits.
fn row(clock: Clock) -> Text {
  gears = clock.gears()
  var cells: List<Text> = [clock.name, "{gears[0].teeth}, {gears[1].teeth}"]
  for i, Limits { least, most, is_pinned } in clock.clutches {
    limit = if most is some(teeth) { "{teeth}" } else { "any" }
    pin = if is_pinned { ", pinned" } else { "" }
    cells.push("{gears[2 + i].teeth} on {gears[2 + i].driver + 1}, {least}-{limit}{pin}")
  }

  cells.join(" | ")
}

expect all[..12].all(clock => clock.clutches.size == 1)
expect all[12..].all(clock => clock.sketch.size == 2 + clock.clutches.size)

expect all[12..].map(row) == [
  "Kitchen Clock | 16, 24 | 16 on 2, 1-2 | 8 on 1, 4-5",
  "School Clock | 18, 24 | 18 on 2, 5-7 | 12 on 1, 2-4, pinned",
  "Bracket Clock | 32, 16 | 24 on 2, 1-3 | 16 on 1, 1-any, pinned",
  "Lantern Clock | 24, 36 | 24 on 2, 2-3 | 12 on 1, 4-8, pinned",
  "Regulator | 30, 45 | 30 on 2, 1-2 | 15 on 2, 3-7, pinned | 15 on 1, 4-6, pinned",
  "Astronomical Clock | 32, 48 | 16 on 2, 5-7 | 16 on 2, 3-9, pinned | 16 on 1, 6-10, pinned",
]

test "every clock can be oiled in par" {
  clock = all[each(0..all.size)]
  var train = Train(clock.gears())
  run_until_still(edit train)
  var made = List<Slip>()
  for _ in 0..clock.par() {
    expect not train.is_oiled()
    next = best_slips(train, clock.clutches, made)[0]
    play_out(edit train, clock.clutches, [next])
    made.push(next)
  }

  expect train.is_oiled()
}

test "in every clock, only gears that mesh come near each other" {
  clock = all[each(0..all.size)]
  expect has_room(clock.gears(), clutches: clock.clutches.size)
}

test "any train from the workshop has room" (
  a: CustomCount,
  b: CustomCount,
  more: List<CustomCount>,
) {
  expect has_room(custom([a, b] + more[..min(more.size, 3)]).gears())
}

test "the largest gears have room on both sides of a small one" {
  for first in 8..=32 {
    for small in 8..=32 {
      expect has_room(custom([32, first, 32, small, 32]).gears())
      expect has_room(custom([first, 32, small, 32]).gears())
    }
  }
}

// Oil passes as teeth come together, so a drop that began against a tooth would leave it dry.
test "no train starts with its oily tooth touching another" {
  for clock in all + List.filled_by(25, i => custom([CustomCount(8 + i), 20])) {
    train = Train(clock.gears())
    for gear in 1..train.gears.size { expect not train.oily.has(train.contact(gear).pusher) }
  }
}

// Holds the clutch until the slip is this long, and waits for the oil to come to rest.
fn make(edit game: Game, slip: Slip) {
  game.choose(slip.clutch)
  game.press()
  while game.slip_if_released() < slip.teeth { game.finish_beat() }

  game.release()
  while game.status() is :lifted | :spreading { game.finish_beat() }

  expect game.slips.last() == slip
}

test "however the pins are spent, each hint can be played and brings the win one slip nearer" {
  set_time_limit(120s)
  clock = all[each(12..all.size)]
  is_hasty = each(true, false)
  orders: List<List<Int>> = if clock.clutches.size == 2 { [[1]] } else { [[1], [2], [2, 1]] }
  for spent in orders {
    for extra in 0..2 {
      var game = clock.new_game()
      while not is_hasty and game.status() == :spreading { game.finish_beat() }

      for clutch in spent {
        make(edit game, Slip { clutch, teeth: clock.clutches[clutch].least + extra })
      }

      for left in reverse 1..=best_slips(game.train, game.clutches, game.slips).size {
        hint = best_slips(game.train, game.clutches, game.slips)
        expect hint.size == left
        make(edit game, hint[0])
      }

      expect game.status() == :oiled
    }
  }
}
