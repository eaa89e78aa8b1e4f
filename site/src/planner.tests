import ./clocks
import ./samples { Sample, Wear, multiples, run, run_until_still, slip }

fn pair(a: Int, b: Int) -> Train { Train([Gear { teeth: a }, Gear { teeth: b }]) }

expect best_slips(pair(9, 8), Clutch {}).is_empty()
expect best_slips(pair(24, 16), Clutch {}) == [1, 2, 4]
expect best_slips(pair(24, 16), Clutch { least: 3, most: 6 }) == [3, 4, 6]
expect best_slips(pair(24, 16), Clutch { most: 2 }) == [1, 2, 2, 2]

// Which teeth are oily, and where each gear stands.
fn position(train: Train) -> List<Int> {
  stands = List.filled_by(
    train.gears.size,
    gear => (train.turned - train.slipped[gear]) % train.gears[gear].teeth,
  )

  stands + train.oily.map(tooth => 100 * tooth.gear + tooth.number).sorted()
}

// Every length that the clutch allows, up to a whole turn of its gear.
fn lengths(train: Train, clutch: Clutch) -> List<Int> {
  List
    .filled_by(train.gears[train.gears.size - 1].teeth, extra => clutch.least + extra)
    .filter(teeth => teeth <= (clutch.most else teeth))
}

// Tries every series of slips on the real gears, each made when the oil is at rest.
fn can_finish(train: Train, clutch: Clutch, slips: Int) -> Bool {
  var trains: List<Train> = [train]
  for _ in 0..slips {
    var found = Map<List<Int>, Train>()
    for before in trains {
      for teeth in lengths(train, clutch) {
        var next = copy before
        slip(edit next, teeth)
        run_until_still(edit next)
        found[position(next)] = next
      }
    }

    trains = found.values()
  }

  trains.any(end => end.is_oiled())
}

// The same, but each slip is tried at every instant, until the train comes back to where it has
// been.
fn can_finish_at_any_instant(
  take train: Train,
  clutch: Clutch,
  slips: Int,
  edit seen: Set<(Int, List<Int>)>,
) -> Bool {
  if slips == 0 {
    run_until_still(edit train)
    return train.is_oiled()
  }

  while seen.add((slips, position(train))) {
    for teeth in lengths(train, clutch) {
      var next = copy train
      slip(edit next, teeth)
      if can_finish_at_any_instant(next, clutch, slips - 1, edit seen) { return true }
    }

    train.turn()
  }

  false
}

fn can_be_done_in(gears: [Gear], clutch: Clutch, slips: Int) -> Bool {
  var seen = Set<(Int, List<Int>)>()
  can_finish_at_any_instant(Train(gears), clutch, slips, edit seen)
}

test "a plan oils the real gears" (sample: Sample, is_worn: Bool) {
  clutch = if is_worn { Clutch { least: 3, most: 4 } } else { Clutch {} }
  var train = sample.train()
  run_until_still(edit train)
  for teeth in best_slips(train, clutch) {
    expect not train.is_oiled() and (not is_worn or 3 <= teeth <= 4)
    slip(edit train, teeth)
    run_until_still(edit train)
  }

  expect train.is_oiled()
}

test "after any first slip, no shorter plan would do" {
  clutch = each(Clutch {}, Clutch { least: 3, most: 4 })
  teeth = each(8, 9)
  var train = pair(teeth, teeth * 2)
  run_until_still(edit train)
  slip(edit train, each(1..10))
  run_until_still(edit train)
  fewest = best_slips(train, clutch).size
  expect can_finish(train, clutch, fewest) and not can_finish(train, clutch, fewest - 1)
}

test "no slips at any instant beat a par of three, with a middle gear or a branch" {
  set_time_limit(120s)
  clutch = each(Clutch {}, Clutch { least: 3, most: 6 })
  gears = [
    Gear { teeth: 8 },
    Gear { teeth: 8, seat: 2 },
    Gear { teeth: 8, driver: each(0, 1), seat: 7 },
  ]
  expect par(gears, clutch) == 3
  expect can_be_done_in(gears, clutch, 3) and not can_be_done_in(gears, clutch, 2)
}

test "no slips at any instant beat a hint, after two good or bad slips" {
  set_time_limit(120s)
  clutch = each(Clutch {}, Clutch { least: 3, most: 6 })
  var train =
    Train([Gear { teeth: 8 }, Gear { teeth: 8, seat: 2 }, Gear { teeth: 8, driver: 1, seat: 7 }])
  for teeth in [each(1..=4), each(1..=4)] {
    run_until_still(edit train)
    slip(edit train, teeth)
  }

  run_until_still(edit train)
  fewest = best_slips(train, clutch).size
  var seen = Set<(Int, List<Int>)>()
  expect not can_finish_at_any_instant(train, clutch, fewest - 1, edit seen)
}

test "one slip, at any instant, finishes just the clocks whose par is one" {
  set_time_limit(120s)
  clock = clocks.all[each(0..clocks.all.size)]
  expect can_be_done_in(clock.gears(), clock.clutch, 1) == (clock.par() == 1)
}

test "on every clock, par and the hints after hasty slips are the best that the real gears allow" {
  set_time_limit(120s)
  clock = clocks.all[each(0..clocks.all.size)]
  var train = Train(clock.gears())
  for (wait, extra) in [(20, 1), (45, 3), (70, 0)][..each(0..clock.par())] {
    run(edit train, wait)
    slip(edit train, clock.clutch.least + extra)
  }

  run_until_still(edit train)
  hint = best_slips(train, clock.clutch)
  expect not hint.is_empty() and not can_finish(train, clock.clutch, hint.size - 1)
  for teeth in hint {
    slip(edit train, teeth)
    run_until_still(edit train)
  }

  expect train.is_oiled()
}

test "with any factor, a sound clutch's par is the number of doublings, and the real gears meet it" {
  factor = each(1..=48)
  sizes = multiples(factor, 48)
  var train =
    Train(List.filled_by(5, i => Gear { teeth: sizes[i % sizes.size], driver: i / 2, seat: 3 * i }))
  slips = par(train.gears, Clutch {})
  expect 2.pow(slips) / 2 < factor <= 2.pow(slips)
  run_until_still(edit train)
  for _ in 0..slips {
    slip(edit train, best_slips(copy train, Clutch {})[0])
    run_until_still(edit train)
  }

  expect train.is_oiled()
}

test "however a clutch is worn, it can oil any clock" (wear: Wear, choice: u8) {
  var train = Train(clocks.all[choice % clocks.all.size].gears())
  run_until_still(edit train)
  for teeth in best_slips(train, wear.clutch()) {
    slip(edit train, teeth)
    run_until_still(edit train)
  }

  expect train.is_oiled()
}
