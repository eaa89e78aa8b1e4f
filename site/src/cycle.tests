import ./samples { Sample, run, run_full_cycle }
import ./train { Gear }

test "the oil has stopped just when a full cycle reaches no dry tooth" (sample: Sample) {
  var train = sample.train()
  has_stopped = has_stopped_spreading(train)
  before = train.oily.size
  run_full_cycle(edit train)
  expect has_stopped == (train.oily.size == before)
}

test "a long wait for the first touch isn't taken for a stop" {
  var train = Train([Gear { teeth: 48 }, Gear { teeth: 48, seat: 1 }])
  run(edit train, 46)
  expect train.oily.size == 1 and not has_stopped_spreading(train)
  train.turn()
  expect train.oily.size == 2 and has_stopped_spreading(train)
  train.lift(1)
  expect not has_stopped_spreading(train)
}
