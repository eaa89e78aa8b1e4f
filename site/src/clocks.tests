import ./planner { best_slips }
import ./samples { has_room, play_out, run_until_still }
import ./train { Train }

// Each is the number of doublings that take one circuit to all of them.
expect all.map(clock => clock.par()) == [1, 2, 2, 1, 3, 2, 3, 3, 3, 4, 4, 4]
expect Set.of(all.map(clock => clock.name)).size == all.size

test "every clock can be oiled in par" {
  clock = all[each(0..all.size)]
  var train = Train(clock.gears())
  run_until_still(edit train)
  var made = List<Slip>()
  for _ in 0..clock.par() {
    expect not train.is_oiled()
    next = best_slips(train, clock.clutches, made)[0]
    play_out(edit train, clock.clutches, [next])
    made.push(next)
  }

  expect train.is_oiled()
}

test "in every clock, only gears that mesh come near each other" {
  expect has_room(all[each(0..all.size)].gears())
}

test "any train from the workshop has room" (
  a: CustomCount,
  b: CustomCount,
  more: List<CustomCount>,
) {
  expect has_room(custom([a, b] + more[..min(more.size, 3)]).gears())
}

test "the largest gears have room on both sides of a small one" {
  for first in 8..=32 {
    for small in 8..=32 {
      expect has_room(custom([32, first, 32, small, 32]).gears())
      expect has_room(custom([first, 32, small, 32]).gears())
    }
  }
}

// Oil passes as teeth come together, so a drop that began against a tooth would leave it dry.
test "no train starts with its oily tooth touching another" {
  for clock in all + List.filled_by(25, i => custom([CustomCount(8 + i), 20])) {
    train = Train(clock.gears())
    for gear in 1..train.gears.size { expect not train.oily.has(train.contact(gear).pusher) }
  }
}
