import ./samples { Sample, run_until_still, slip }

fn pair(a: Int, b: Int) -> Train { Train([Gear { teeth: a }, Gear { teeth: b }]) }

expect best_slips(pair(9, 8), Clutch {}).is_empty()
expect best_slips(pair(24, 16), Clutch {}) == [1, 2, 4]
expect best_slips(pair(24, 16), Clutch { least: 3, most: 6 }) == [3, 4, 6]
expect best_slips(pair(24, 16), Clutch { most: 2 }) == [1, 2, 2, 2]

// Tries every series of slips on the real gears.
fn can_finish(train: Train, clutch: Clutch, slips_left: Int) -> Bool {
  if slips_left == 0 { return train.is_oiled() }
  for teeth in clutch.least..=(clutch.most else 8) {
    var next = copy train
    slip(edit next, teeth)
    run_until_still(edit next)
    if can_finish(next, clutch, slips_left - 1) { return true }
  }

  false
}

test "a plan oils the real gears" (sample: Sample, is_worn: Bool) {
  clutch = if is_worn { Clutch { least: 3, most: 4 } } else { Clutch {} }
  var train = sample.train()
  run_until_still(edit train)
  for teeth in best_slips(train, clutch) {
    expect not train.is_oiled() and (not is_worn or 3 <= teeth <= 4)
    slip(edit train, teeth)
    run_until_still(edit train)
  }

  expect train.is_oiled()
}

test "after any first slip, no shorter plan would do" {
  clutch = each(Clutch {}, Clutch { least: 3, most: 4 })
  teeth = each(8, 9)
  var train = pair(teeth, teeth * 2)
  run_until_still(edit train)
  slip(edit train, each(1..10))
  run_until_still(edit train)
  fewest = best_slips(train, clutch).size
  expect can_finish(train, clutch, fewest) and not can_finish(train, clutch, fewest - 1)
}
