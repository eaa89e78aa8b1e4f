// Finds the fewest slips that finish a clock, for its par and for hints.
//
// Once the oil has come to rest, a slip of `n` teeth keeps every oily circuit, and oils the one
// that's `n` further on too. So the order of the slips doesn't matter, and none can do better than
// to double the oil. plans.stet proves both.
import ./circuits { circuits_at }
import ./families { oily_circuits }
import ./game { Clutch, Game }
import ./plans {
  any_slip_can_go_first, at_first, finishes, oiled_train_is_finished, slips_at_most_double, spread,
  whole_rounds_are_wasted,
}
import ./train { Gear, Train, first_drop }

// Whether the clutch can make these slips, and they'd bring oil to all of the train's circuits.
pub spec fn is_plan(train: Train, clutch: Clutch, slips: [Int]) -> Bool {
  finishes(circuits_at(train, train.slipped), slips) and every slip in slips { clutch.allows(slip) }
}

// The fewest slips in which these gears can be oiled.
pub fn par(gears: [Gear], clutch: Clutch) -> Int {
  // No game is won in fewer, whenever its player presses and lets go.
  claim every game: Game {
    if game.is_win_of(gears, clutch) { game.slips.size >= result }
  }

  claim any slips: List<Int> {
    slips.size == result and is_plan(Train(gears), clutch, slips)
  }

  train = Train(gears)
  prove every game: Game {
    if game.is_win_of(gears, clutch) { is_plan(train, clutch, game.slips) }
  } by {
    oiled_train_is_finished(game.train, game.slips)
    prove train.oily.has(first_drop)
    prove circuits_at(train, train.slipped) == at_first(game.train)
  }

  best_slips(train, clutch).size
}

// The lengths of the slips to make, each after the oil has stopped spreading.
pub fn best_slips(train: Train, clutch: Clutch) -> List<Int> {
  claim is_plan(train, clutch, result)
  claim every other: List<Int> {
    if is_plan(train, clutch, other) { other.size >= result.size }
  }

  circuits = oily_circuits(train)

  // Longer slips than these only go round the circuits again.
  full_round = clutch.least + circuits.size - 1
  most = min(clutch.most else full_round, full_round)
  for count in 0..circuits.size {
    invariant every other: List<Int> {
      if is_plan(train, clutch, other) { other.size >= count }
    }

    if search(circuits, clutch.least, most, count) is some(slips) { return slips }
    prove every other: List<Int> {
      if is_plan(train, clutch, other) { other.size > count }
    } by {
      whole_rounds_are_wasted(circuits, other, clutch.least)
    }
  }

  panic("this clutch can't reach every circuit")
}

spec fn fits(circuits: [Bool], least: Int, most: Int, count: Int, slips: [Int]) -> Bool {
  slips.size <= count
    and finishes(circuits, slips)
    and every slip in slips { least <= slip <= most }
}

fn search(circuits: [Bool], least: Int, most: Int, slips_left: Int) -> List<Int>? {
  require circuits.size > 0 and slips_left >= 0
  claim match result {
    some(slips) => fits(circuits, least, most, slips_left, slips)
    none => every slips: List<Int> { not fits(circuits, least, most, slips_left, slips) }
  }

  oily = circuits.count(is_oily => is_oily)
  if oily == circuits.size { return List<Int>() }
  if oily * 2.pow(slips_left) < circuits.size {
    prove every slips: List<Int> {
      if finishes(circuits, slips) { slips.size > slips_left }
    } by {
      slips_at_most_double(circuits, slips, max(slips.size, slips_left))
    }

    return none
  }

  for slip in least..=most {
    // Any plan with a shorter slip in it would have been found already.
    invariant every slips: List<Int> {
      if fits(circuits, least, most, slips_left, slips) {
        fits(circuits, slip, most, slips_left, slips)
      }
    }

    if search(after_slip(circuits, slip), slip, most, slips_left - 1) is some(rest) {
      proof any_slip_can_go_first(circuits, [slip] + rest, 0)
      return [slip] + rest
    }

    prove every slips: List<Int> {
      if fits(circuits, slip, most, slips_left, slips) { not slips.has(slip) }
    } by {
      if slips.find(slip) is some(at) { any_slip_can_go_first(circuits, slips, at) }
    }
  }

  none
}

fn after_slip(circuits: [Bool], slip: Int) -> List<Bool> {
  require circuits.size > 0
  claim result == spread(circuits, slip)

  List.filled_by(circuits.size, i => circuits[i] or circuits[(i - slip).floor_mod(circuits.size)])
}
