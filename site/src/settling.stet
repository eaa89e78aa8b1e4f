// Proves where the oil comes to rest: on every tooth of each circuit that it's in. Nothing here
// runs.
import ./circuits {
  circuit_of, circuits_at, divides_all, has_oil, offset, oil_passed, oily_count, reach_at,
  rounds_pass_all_the_oil, shared_factor,
}
import ./cycle { has_stopped_spreading, stopped_teeth_match }
import ./train { Gear, Tooth, Train, has_tooth }

// Once the oil has stopped, it's on just as many teeth as its circuits have.
pub proof fn stopped_oil_meets_its_reach(train: Train) {
  require has_stopped_spreading(train)
  claim train.oily.size == reach_at(train, train.slipped)

  count_by_gears(train, train.gears.size)
}

// Once the oil has stopped, a tooth is oily exactly if its circuit has oil.
pub proof fn stopped_oil_fills_its_circuits(train: Train, tooth: Tooth) {
  require has_stopped_spreading(train) and has_tooth(train.gears, tooth)
  claim train.oily.has(tooth)
    == has_oil(train, train.slipped, circuit_of(train, train.slipped, tooth))

  prove every other in train.oily {
    if circuit_of(train, train.slipped, other) == circuit_of(train, train.slipped, tooth) {
      train.oily.has(tooth)
    }
  } by {
    here = tooth.number + offset(train.gears, train.slipped, tooth.gear)
    there = other.number + offset(train.gears, train.slipped, other.gear)

    // Both teeth have a place on the unrolled rims.
    prove is_oily_at(train, other.gear, there)
    prove is_oily_at(train, tooth.gear, here) == train.oily.has(tooth)  // So `here` decides it.

    // Each tooth matches a place on the first gear.
    matches_first_gear(train, tooth.gear, here)
    matches_first_gear(train, other.gear, there)  // That's a whole number of repeats from `here`.
    pattern_repeats(train, train.gears.size, here, there)
  }
}

// Unroll every rim along one endless line, so that teeth which meet are at the same position.
spec fn is_oily_at(train: Train, gear: Int, position: Int) -> Bool {
  require 0 <= gear < train.gears.size

  number = (position - offset(train.gears, train.slipped, gear)).floor_mod(train.gears[gear].teeth)
  train.oily.has(Tooth { gear, number })
}

// Each gear has the same pattern of oil as its driver, and so as the first gear.
proof fn matches_first_gear(train: Train, gear: Int, position: Int) {
  require has_stopped_spreading(train) and 0 <= gear < train.gears.size
  decreases gear
  claim is_oily_at(train, gear, position) == is_oily_at(train, 0, position)

  if gear == 0 { return }
  Gear { teeth, driver, seat } = train.gears[gear]
  driver_teeth = train.gears[driver].teeth
  turned = train.turned - train.slipped[gear]
  distance = position - offset(train.gears, train.slipped, gear) - turned
  ahead = distance.floor_mod(teeth * driver_teeth)
  comes_round(turned, distance, teeth, driver_teeth)  // Both gears get there after `ahead` teeth.
  comes_round(train.turned + seat, distance, driver_teeth, teeth)
  stopped_teeth_match(train, gear, ahead)
  matches_first_gear(train, driver, position)
}

pub proof fn comes_round(start: Int, distance: Int, teeth: Int, turns: Int) {
  require start >= 0 and teeth > 0 and turns > 0
  claim (start + distance.floor_mod(teeth * turns)) % teeth == (start + distance).floor_mod(teeth)
}

// That pattern repeats with each of the first `count` gears, and so with the factor that they
// share.
proof fn pattern_repeats(train: Train, count: Int, here: Int, there: Int) {
  require has_stopped_spreading(train) and 1 <= count <= train.gears.size
  require (there - here) % shared_factor(train.gears[..count]) == 0
  decreases count
  claim is_oily_at(train, 0, here) == is_oily_at(train, 0, there)

  gear = count - 1
  teeth = train.gears[gear].teeth
  if gear == 0 {
    prove divides_all(teeth, train.gears[..count])

    // One gear's factor is its own count of teeth.
    repeats_with_gear(train, 0, here, (there - here) / teeth)
    return
  }

  earlier = shared_factor(train.gears[..gear])
  factor = earlier.gcd(teeth)
  prove divides_all(factor, train.gears[..count])
  prove (there - here) % factor == 0
  times = (there - here) / factor
  (x, y) = bezout(earlier, teeth)
  between = here + times * y * teeth
  repeats_with_gear(train, gear, here, times * y)

  // Whole turns of this gear leave a distance that the earlier gears' factor divides.
  prove there - between == times * x * earlier
  pattern_repeats(train, gear, between, there)
}

proof fn repeats_with_gear(train: Train, gear: Int, position: Int, turns: Int) {
  require has_stopped_spreading(train) and 0 <= gear < train.gears.size
  claim is_oily_at(train, 0, position)
    == is_oily_at(train, 0, position + turns * train.gears[gear].teeth)

  matches_first_gear(train, gear, position)
  matches_first_gear(train, gear, position + turns * train.gears[gear].teeth)
}

// How many of each number add up to the greatest factor that they share.
pub spec fn bezout(a: Int, b: Int) -> (Int, Int) {
  require 0 < a <= 48 and 0 <= b <= 48
  decreases b
  claim result.0 * a + result.1 * b == a.gcd(b)

  if b == 0 { return (1, 0) }
  (x, y) = bezout(b, a % b)
  (y, x - a / b * y)
}

// The oily teeth on earlier gears, and those of this gear that come before `number`.
spec fn oily_before(train: Train, gear: Int, number: Int) -> Int {
  train.oily.keys().count(tooth => is_before(tooth, gear, number))
}

spec fn is_before(tooth: Tooth, gear: Int, number: Int) -> Bool {
  tooth.gear < gear or (tooth.gear == gear and tooth.number < number)
}

proof fn count_by_gears(train: Train, count: Int) {
  require has_stopped_spreading(train) and 0 <= count <= train.gears.size
  decreases count

  spec circuits = circuits_at(train, train.slipped)
  claim oily_before(train, count, 0) * circuits.size
    == oily_count(circuits) * train.gears[..count].sum(gear => Int(gear.teeth))

  if count == 0 { return }
  last = count - 1
  teeth = train.gears[last].teeth
  count_by_gears(train, last)
  count_by_teeth(train, last, teeth)
  rounds_pass_all_the_oil(circuits, offset(train.gears, train.slipped, last), teeth / circuits.size)
  count_same(
    train.oily.keys(),
    tooth => is_before(tooth, last, teeth),
    tooth => is_before(tooth, count, 0),
  )
  prove teeth / circuits.size * circuits.size == teeth
  prove oily_before(train, count, 0)
    == oily_before(train, last, 0) + teeth / circuits.size * oily_count(circuits)
}

proof fn count_by_teeth(train: Train, gear: Int, count: Int) {
  require has_stopped_spreading(train)
  require 0 <= gear < train.gears.size and 0 <= count <= train.gears[gear].teeth
  decreases count
  claim oily_before(train, gear, count)
    == oily_before(train, gear, 0) + oil_passed(
      circuits_at(train, train.slipped),
      offset(train.gears, train.slipped, gear),
      count,
    )

  if count == 0 { return }
  last = Tooth { gear, number: count - 1 }
  count_by_teeth(train, gear, count - 1)
  stopped_oil_fills_its_circuits(train, last)
  count_one_more(train, last)
}

proof fn count_one_more(train: Train, next: Tooth) {
  claim oily_before(train, next.gear, next.number + 1)
    == oily_before(train, next.gear, next.number) + Int(train.oily.has(next))
}
