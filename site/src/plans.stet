// What a series of slips can do at best, and the facts that let the planner try so few of them.
// Nothing here runs.
import ./circuits {
  circuit_of, circuits_at, has_oil, oil_passed, oily_count, rounds_pass_all_the_oil, shared_factor,
}
import ./train { Tooth, Train }

// Each slip leaves oil where it was, and carries it that many circuits on. This says whether these
// slips can bring it to `circuit`, from those that are `oily`.
pub spec fn reaches(oily: [Bool], slips: [Int], circuit: Int) -> Bool {
  require oily.size > 0

  slip = slips.last() else return oily[circuit.floor_mod(oily.size)]
  earlier = slips[..slips.size - 1]
  reaches(oily, earlier, circuit) or reaches(oily, earlier, circuit - slip)
}

pub spec fn finishes(oily: [Bool], slips: [Int]) -> Bool {
  every circuit in 0..oily.size { reaches(oily, slips, circuit) }
}

// The circuits as they are before any slip, when only the first has oil.
pub spec fn at_first(train: Train) -> [Bool] {
  range_list(0, shared_factor(train.gears)).map(circuit => circuit == 0)
}

// Whether these slips could have brought the first drop to all the circuits that have oil.
pub spec fn is_within_reach(train: Train, slips: [Int]) -> Bool {
  every circuit, is_oily in circuits_at(train, slips.sum()) {
    if is_oily { reaches(at_first(train), slips, circuit) }
  }
}

// In a slip, the clutch gear's oil moves on and the rest stays, however far it had spread.
pub proof fn slip_stays_within_reach(train: Train, slips: [Int], slip: Int) {
  require is_within_reach(train, slips)
  claim is_within_reach(train, slips + [slip])

  prove every tooth in train.oily {
    reaches(at_first(train), slips + [slip], circuit_of(train, slips.sum() + slip, tooth))
  } by {
    before = circuit_of(train, slips.sum(), tooth)
    after = circuit_of(train, slips.sum() + slip, tooth)
    moved = if tooth.gear == train.clutch_gear() { slip } else { 0 }
    reaches_alike(at_first(train), slips, slips, before, after - moved)
  }
}

pub proof fn oiled_train_is_finished(train: Train, slips: [Int]) {
  require is_within_reach(train, slips) and train.is_oiled()
  claim finishes(at_first(train), slips)

  prove every circuit in 0..shared_factor(train.gears) {
    reaches(at_first(train), slips, circuit)
  } by {
    tooth = Tooth { gear: 0, number: circuit }
    prove train.oily.has(tooth) and circuit_of(train, slips.sum(), tooth) == circuit
  }
}

pub spec fn spread(oily: [Bool], slip: Int) -> [Bool] {
  require oily.size > 0

  range_list(0, oily.size)
    .map(i => oily[i.floor_mod(oily.size)] or oily[(i - slip).floor_mod(oily.size)])
}

// The order doesn't matter: any of the slips can be made first.
pub proof fn any_slip_can_go_first(oily: [Bool], slips: [Int], at: Int) {
  require oily.size > 0 and 0 <= at < slips.size
  claim finishes(oily, slips) == finishes(spread(oily, slips[at]), slips.without(at))

  prove every circuit in 0..oily.size {
    reaches(oily, slips, circuit) == reaches(spread(oily, slips[at]), slips.without(at), circuit)
  } by {
    moves_to_front(oily, slips, at, circuit)
  }
}

proof fn moves_to_front(oily: [Bool], slips: [Int], at: Int, circuit: Int) {
  require oily.size > 0 and 0 <= at < slips.size
  claim reaches(oily, slips, circuit)
    == reaches(spread(oily, slips[at]), slips.without(at), circuit)

  last = slips.size - 1
  if at == last {
    first_or_last(oily, slips[at], slips[..last], circuit)
  } else {
    moves_to_front(oily, slips[..last], at, circuit)
    moves_to_front(oily, slips[..last], at, circuit - slips[last])
  }
}

proof fn first_or_last(oily: [Bool], slip: Int, others: [Int], circuit: Int) {
  require oily.size > 0
  claim reaches(spread(oily, slip), others, circuit)
    == (reaches(oily, others, circuit) or reaches(oily, others, circuit - slip))

  if others.last() is some(last) {
    first_or_last(oily, slip, others[..others.size - 1], circuit)
    first_or_last(oily, slip, others[..others.size - 1], circuit - last)
  }
}

// No slip does better than to double the oil.
pub proof fn slips_at_most_double(oily: [Bool], slips: [Int], limit: Int) {
  require oily.size > 0 and finishes(oily, slips) and slips.size <= limit
  decreases limit
  claim oily_count(oily) * 2.power(limit) >= oily.size

  if slips.is_empty() { return }

  next = spread(oily, slips[0])
  any_slip_can_go_first(oily, slips, 0)
  slips_at_most_double(next, slips.without(0), limit - 1)
  spread_adds_up(oily, slips[0], oily.size)
  rounds_pass_all_the_oil(next, 0, 1)
  rounds_pass_all_the_oil(oily, 0, 1)
  rounds_pass_all_the_oil(oily, -slips[0], 1)
}

proof fn spread_adds_up(oily: [Bool], slip: Int, steps: Int) {
  require 0 <= steps <= oily.size and oily.size > 0
  decreases steps
  claim oil_passed(spread(oily, slip), 0, steps)
    <= oil_passed(oily, 0, steps) + oil_passed(oily, -slip, steps)

  if steps > 0 { spread_adds_up(oily, slip, steps - 1) }
}

// Each slip, cut by whole rounds of the circuits to the shortest that's at least `least`.
pub spec fn shortened(slips: [Int], least: Int, round: Int) -> [Int] {
  require round > 0

  slips.map(slip => least + (slip - least).floor_mod(round))
}

// Going round the circuits again gains nothing.
pub proof fn whole_rounds_are_wasted(oily: [Bool], slips: [Int], least: Int) {
  require oily.size > 0
  claim finishes(oily, slips) == finishes(oily, shortened(slips, least, oily.size))

  prove every circuit in 0..oily.size {
    reaches(oily, slips, circuit) == reaches(oily, shortened(slips, least, oily.size), circuit)
  } by {
    reaches_alike(oily, slips, shortened(slips, least, oily.size), circuit, circuit)
  }
}

proof fn reaches_alike(oily: [Bool], a: [Int], b: [Int], here: Int, there: Int) {
  require oily.size > 0 and (here - there).floor_mod(oily.size) == 0
  require a.size == b.size and every i in 0..a.size { (a[i] - b[i]).floor_mod(oily.size) == 0 }
  claim reaches(oily, a, here) == reaches(oily, b, there)

  if a.is_empty() { return }
  last = a.size - 1
  reaches_alike(oily, a[..last], b[..last], here, there)
  reaches_alike(oily, a[..last], b[..last], here - a[last], there - b[last])
}
