// Finds the fewest slips that finish a clock, for its par and for hints.
//
// Once the oil has come to rest, a slip of `n` teeth keeps every oily circuit, and oils the one
// that's `n` further on too. So the order of the slips doesn't matter, and none can do better than
// to double the oil. plans.stet proves both.
import ./circuits { circuit_of, circuits_at, oily_circuits }
import ./clutches {
  Clutches, Slip, can_make, is_spent, keeps_to_limits, lengths, times_used, uses_pins_once,
}
import ./game { Game, win_finishes_the_circuits }
import ./plans {
  any_slip_can_go_first, at_first, by_turns, finishes, shortened, slips_at_most_double, spread,
  two_lengths_finish, whole_rounds_are_wasted,
}
import ./train { Gear, Train, first_drop }

// Whether the clutches can make these slips after those that they've `made`, and they'd bring oil
// to all of the train's circuits.
pub spec fn is_plan(train: Train, clutches: Clutches, made: [Slip], slips: [Slip]) -> Bool {
  finishes(circuits_at(train, train.slipped), lengths(slips)) and can_make(clutches, made, slips)
}

// The fewest slips in which these gears can be oiled.
pub fn par(gears: [Gear], clutches: Clutches) -> Int {
  // No game is won in fewer, whatever its player chooses, and whenever they press and let go.
  claim every game: Game {
    if game.is_win_of(gears, clutches) { game.slips.size >= result }
  }

  claim any slips: List<Slip> {
    slips.size == result and is_plan(Train(gears), clutches, [], slips)
  }

  train = Train(gears)
  prove every game: Game {
    if game.is_win_of(gears, clutches) { is_plan(train, clutches, [], game.slips) }
  } by {
    win_finishes_the_circuits(game)
    prove train.oily.has(first_drop)
    prove circuits_at(train, train.slipped) == at_first(game.train)
  }

  best_slips(train, clutches, []).size
}

// The slips to make after those that have been `made`, each once the oil has stopped spreading.
pub fn best_slips(train: Train, clutches: Clutches, made: [Slip]) -> List<Slip> {
  claim is_plan(train, clutches, made, result)
  claim every other: List<Slip> {
    if is_plan(train, clutches, made, other) { other.size >= result.size }
  }

  circuits = oily_circuits(train)
  options = slips_to_try(clutches, made, circuits.size)
  for count in 0..=2 * circuits.size {
    invariant every other: List<Slip> {
      if is_plan(train, clutches, made, other) { other.size >= count }
    }

    if search(circuits, clutches, options, count) is some(slips) { return slips }
    prove every other: List<Slip> {
      if is_plan(train, clutches, made, other) { other.size > count }
    } by {
      short = shortened(clutches, other, circuits.size)
      whole_rounds_are_wasted(circuits, clutches, other)
      prove every slip in short { is_worth_trying(clutches, made, circuits.size, slip) }
      prove every clutch in 0..clutches.size {
        times_used(short, clutch) == times_used(other, clutch)
      }

      prove fits(circuits, clutches, options, other.size, short)
    }
  }

  proof a_alone_can_finish(train, clutches, made)
  prove false  // That plan would have been found, so no call gets here.
  never
}

// Whatever pins are spent, and wherever the oil has got to, there's a plan.
pub proof fn a_alone_can_finish(train: Train, clutches: Clutches, made: [Slip]) {
  spec circuits = circuits_at(train, train.slipped)
  claim any slips: List<Slip> {
    slips.size == 2 * circuits.size and is_plan(train, clutches, made, slips)
  }

  two_lengths_finish(circuits, clutches[0].least)
}

// Longer slips than these only go round the circuits again.
spec fn is_worth_trying(clutches: Clutches, made: [Slip], round: Int, slip: Slip) -> Bool {
  keeps_to_limits(clutches, slip)
    and not is_spent(clutches, made, slip.clutch)
    and slip.teeth < clutches[slip.clutch].least + round
}

fn slips_to_try(clutches: Clutches, made: [Slip], round: Int) -> List<Slip> {
  claim every slip: Slip {
    result.has(slip) == is_worth_trying(clutches, made, round, slip)
  }

  var options = List<Slip>()
  for clutch, limits in clutches {
    if is_spent(clutches, made, clutch) { continue }
    full_round = limits.least + round - 1
    for teeth in limits.least..=min(limits.most else full_round, full_round) {
      invariant every slip: Slip {
        options.has(slip)
          == ((slip.clutch < clutch or (slip.clutch == clutch and slip.teeth < teeth))
            and is_worth_trying(clutches, made, round, slip))
      }

      options.push(Slip { clutch, teeth })
    }
  }

  options
}

spec fn fits(
  circuits: [Bool],
  clutches: Clutches,
  options: [Slip],
  count: Int,
  slips: [Slip],
) -> Bool {
  slips.size <= count
    and finishes(circuits, lengths(slips))
    and uses_pins_once(clutches, slips)
    and every slip in slips { options.has(slip) }
}

fn search(circuits: [Bool], clutches: Clutches, options: [Slip], slips_left: Int) -> List<Slip>? {
  require circuits.size > 0 and slips_left >= 0
  proved require every slip in options { 0 <= slip.clutch < clutches.size }
  claim match result {
    some(slips) => fits(circuits, clutches, options, slips_left, slips)
    none => every slips: List<Slip> { not fits(circuits, clutches, options, slips_left, slips) }
  }

  oily = circuits.count(is_oily => is_oily)
  if oily == circuits.size { return List<Slip>() }
  if oily * 2.pow(slips_left) < circuits.size {
    prove every slips: List<Slip> {
      if finishes(circuits, lengths(slips)) { slips.size > slips_left }
    } by {
      slips_at_most_double(circuits, lengths(slips), max(slips.size, slips_left))
    }

    return none
  }

  for at, slip in options {
    // Any plan with an earlier option in it would have been found already.
    invariant every slips: List<Slip> {
      if fits(circuits, clutches, options, slips_left, slips) {
        fits(circuits, clutches, options[at..], slips_left, slips)
      }
    }

    is_pinned = clutches[slip.clutch].is_pinned
    others = options[at..].filter(other => not (is_pinned and other.clutch == slip.clutch))
    if search(after_slip(circuits, slip.teeth), clutches, others, slips_left - 1) is some(rest) {
      proof plan_can_start_with(
        circuits,
        clutches,
        options[at..],
        others,
        slips_left,
        [slip] + rest,
        0,
      )
      return [slip] + rest
    }

    prove every slips: List<Slip> {
      if fits(circuits, clutches, options[at..], slips_left, slips) { not slips.has(slip) }
    } by {
      if slips.find(slip) is some(place) {
        plan_can_start_with(circuits, clutches, options[at..], others, slips_left, slips, place)
      }
    }
  }

  none
}

// A plan fits just if the rest of it does, once any one of its slips has been made.
proof fn plan_can_start_with(
  circuits: [Bool],
  clutches: Clutches,
  options: [Slip],
  others: [Slip],
  count: Int,
  slips: [Slip],
  at: Int,
) {
  require circuits.size > 0 and 0 <= at < slips.size

  spec first = slips[at]

  require options.has(first) and 0 <= first.clutch < clutches.size
  require every slip: Slip {
    others.has(slip)
      == (options.has(slip)
        and not (clutches[first.clutch].is_pinned and slip.clutch == first.clutch))
  }

  claim fits(circuits, clutches, options, count, slips)
    == fits(spread(circuits, first.teeth), clutches, others, count - 1, slips.without(at))

  rest = slips.without(at)
  any_slip_can_go_first(circuits, lengths(slips), at)
  prove lengths(slips).without(at) == lengths(rest)

  // A pin is used once just if the rest of the plan leaves it alone.
  prove (times_used(rest, first.clutch) == 0) == every slip in rest { slip.clutch != first.clutch }
}

fn after_slip(circuits: [Bool], slip: Int) -> List<Bool> {
  require circuits.size > 0
  claim result == spread(circuits, slip)

  List.filled_by(circuits.size, i => circuits[i] or circuits[(i - slip).floor_mod(circuits.size)])
}
