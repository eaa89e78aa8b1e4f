import ./samples { run }

fn oily_numbers(train: Train, gear: Int) -> List<Int> {
  List
    .filled_by(train.gears[gear].teeth, number => number)
    .filter(number => train.oily.has(Tooth { gear, number }))
}

test "gears with no shared factor oil each other completely" {
  var train = Train([Gear { teeth: 9 }, Gear { teeth: 8, seat: 2 }])
  expect train.oily.size == 1 and train.tooth_count() == 17 and not train.is_oiled()
  run(edit train, 72)
  expect train.is_oiled()
}

test "gears that share a factor of four oil only every fourth tooth" {
  var train = Train([Gear { teeth: 12 }, Gear { teeth: 8, seat: 1 }])
  run(edit train, 240)
  expect oily_numbers(train, 0) == [0, 4, 8]
  expect oily_numbers(train, 1) == [3, 7]
}

test "a slip brings new pairs together, and oil passes both ways" {
  var train = Train([Gear { teeth: 12 }, Gear { teeth: 8, seat: 1 }])
  run(edit train, 48)
  train.lift(1)
  train.turn()
  train.mesh()
  run(edit train, 48)
  expect oily_numbers(train, 0) == [0, 1, 4, 5, 8, 9]
  expect oily_numbers(train, 1) == [2, 3, 6, 7]
}

test "a lifted gear stays dry while the others oil each other" {
  var train = Train([Gear { teeth: 9 }, Gear { teeth: 8 }, Gear { teeth: 11, driver: 1, seat: 4 }])
  train.lift(2)
  run(edit train, 100)
  expect train.oily.size == 17 and oily_numbers(train, 2).is_empty()
  train.mesh()
  expect oily_numbers(train, 2) == [0]
}

test "while one end gear is out, another runs on and takes oil, and keeps its own count of slips" {
  var train = Train([Gear { teeth: 8 }, Gear { teeth: 8, seat: 1 }, Gear { teeth: 8, seat: 4 }])
  train.lift(1)
  run(edit train, 10)
  expect train.is_dry(1) and oily_numbers(train, 2) == [4]
  train.mesh()
  train.lift(2)
  run(edit train, 9)
  expect oily_numbers(train, 1) == [5] and oily_numbers(train, 2) == [4]
  expect train.turned == 19 and train.slipped == [0, 10, 9]
}
