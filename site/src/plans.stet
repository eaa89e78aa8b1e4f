// What a series of slips can do at best, and the facts that let the planner try so few of them.
// Nothing here runs.
import ./circuits {
  circuit_of, circuits_at, has_oil, offset, oil_passed, oily_count, rounds_pass_all_the_oil,
  shared_factor,
}
import ./clutches { Clutches, Slip, lengths }
import ./cycle { has_stopped_spreading }
import ./settling { stopped_oil_fills_its_circuits }
import ./train { Tooth, Train, slipped_after }

// Each slip leaves oil where it was, and carries it that many circuits on. This says whether these
// slips can bring it to `circuit`, from those that are `oily`.
pub spec fn reaches(oily: [Bool], slips: [Int], circuit: Int) -> Bool {
  require oily.size > 0

  slip = slips.last() else return oily[circuit.floor_mod(oily.size)]
  earlier = slips[..slips.size - 1]
  reaches(oily, earlier, circuit) or reaches(oily, earlier, circuit - slip)
}

pub spec fn finishes(oily: [Bool], slips: [Int]) -> Bool {
  every circuit in 0..oily.size { reaches(oily, slips, circuit) }
}

// The circuits as they are before any slip, when only the first has oil.
pub spec fn at_first(train: Train) -> [Bool] {
  range_list(0, shared_factor(train.gears)).map(circuit => circuit == 0)
}

// Whether these slips could have brought the first drop to all the circuits that have oil, when the
// gears have slipped this far.
pub spec fn is_within_reach(train: Train, slipped: [Int], slips: [Int]) -> Bool {
  every circuit, is_oily in circuits_at(train, slipped) {
    if is_oily { reaches(at_first(train), slips, circuit) }
  }
}

// In a slip, the lifted gear's oil moves on and the rest stays, however far it had spread.
pub proof fn slip_stays_within_reach(
  train: Train,
  slipped: [Int],
  slips: [Int],
  gear: Int,
  slip: Int,
) {
  require slipped.size == train.gears.size and is_within_reach(train, slipped, slips)

  spec next = slipped_after(slipped, gear, slip)
  claim is_within_reach(train, next, slips + [slip])

  prove every tooth in train.oily {
    reaches(at_first(train), slips + [slip], circuit_of(train, next, tooth))
  } by {
    before = circuit_of(train, slipped, tooth)
    after = circuit_of(train, next, tooth)
    moved = if tooth.gear == gear { slip } else { 0 }
    reaches_alike(at_first(train), slips, slips, before, after - moved)
  }
}

pub proof fn oiled_train_is_finished(train: Train, slips: [Int]) {
  require is_within_reach(train, train.slipped, slips) and train.is_oiled()
  claim finishes(at_first(train), slips)

  // Every circuit has a tooth on the first gear.
  prove every circuit in 0..shared_factor(train.gears) {
    reaches(at_first(train), slips, circuit)
  } by {
    tooth = Tooth { gear: 0, number: circuit }
    prove train.oily.has(tooth) and circuit_of(train, train.slipped, tooth) == circuit
  }
}

// These trains are where one train's oil stopped, at first and then after each of these slips.
// `lifted` has the gear that made each.
spec fn is_played_out(stops: [Train], lifted: [Int], slips: [Int]) -> Bool {
  stops.size == slips.size + 1
    and lifted.size == slips.size
    and every train in stops {
      has_stopped_spreading(train) and train.gears == stops[0].gears
    }
    and every i in 0..slips.size {
      1 <= lifted[i] < stops[0].gears.size
        and stops[i + 1].slipped == slipped_after(stops[i].slipped, lifted[i], slips[i])
        and every tooth in stops[i].oily { stops[i + 1].oily.has(tooth) }
    }
}

// Slips that finish the circuits oil every real tooth, if each waits for the oil to stop.
pub proof fn plan_oils_the_real_gears(stops: [Train], lifted: [Int], slips: [Int]) {
  require is_played_out(stops, lifted, slips)
    and finishes(circuits_at(stops[0], stops[0].slipped), slips)
  claim stops[slips.size].is_oiled()

  last = stops[slips.size]
  prove every gear in 0..last.gears.size {
    every number in 0..last.gears[gear].teeth { last.oily.has(Tooth { gear, number }) }
  } by {
    tooth = Tooth { gear, number }
    oil_gets_as_far_as_planned(
      stops,
      lifted,
      slips,
      slips.size,
      circuit_of(last, last.slipped, tooth),
    )
    stopped_oil_fills_its_circuits(last, tooth)
  }
}

proof fn oil_gets_as_far_as_planned(
  stops: [Train],
  lifted: [Int],
  slips: [Int],
  count: Int,
  circuit: Int,
) {
  require is_played_out(stops, lifted, slips) and 0 <= count <= slips.size
  decreases count
  claim if reaches(circuits_at(stops[0], stops[0].slipped), slips[..count], circuit) {
    has_oil_in(stops[count], circuit)
  }

  if count == 0 { return }
  slip = slips[count - 1]
  oil_gets_as_far_as_planned(stops, lifted, slips, count - 1, circuit)
  oil_gets_as_far_as_planned(stops, lifted, slips, count - 1, circuit - slip)
  slip_carries_stopped_oil(stops[count - 1], stops[count], lifted[count - 1], slip, circuit)
}

spec fn has_oil_in(train: Train, circuit: Int) -> Bool {
  has_oil(train, train.slipped, circuit.floor_mod(shared_factor(train.gears)))
}

// An oily circuit has a tooth on the first gear, which stays, and one on the clutch's, which moves.
proof fn slip_carries_stopped_oil(before: Train, after: Train, gear: Int, slip: Int, circuit: Int) {
  require has_stopped_spreading(before) and after.gears == before.gears
  require 1 <= gear < before.gears.size
    and after.slipped == slipped_after(before.slipped, gear, slip)
  require every tooth in before.oily { after.oily.has(tooth) }
  claim if has_oil_in(before, circuit) { has_oil_in(after, circuit) }
  claim if has_oil_in(before, circuit - slip) { has_oil_in(after, circuit) }

  factor = shared_factor(before.gears)
  stays = Tooth { gear: 0, number: circuit.floor_mod(factor) }
  moves = Tooth {
    gear,
    number: (circuit - offset(after.gears, after.slipped, gear)).floor_mod(factor),
  }

  stopped_oil_fills_its_circuits(before, stays)
  stopped_oil_fills_its_circuits(before, moves)
  prove circuit_of(before, before.slipped, stays) == circuit.floor_mod(factor)
  prove circuit_of(after, after.slipped, stays) == circuit.floor_mod(factor)
  prove circuit_of(before, before.slipped, moves) == (circuit - slip).floor_mod(factor)
  prove circuit_of(after, after.slipped, moves) == circuit.floor_mod(factor)
}

pub spec fn spread(oily: [Bool], slip: Int) -> [Bool] {
  require oily.size > 0

  range_list(0, oily.size)
    .map(i => oily[i.floor_mod(oily.size)] or oily[(i - slip).floor_mod(oily.size)])
}

// The order doesn't matter: any of the slips can be made first.
pub proof fn any_slip_can_go_first(oily: [Bool], slips: [Int], at: Int) {
  require oily.size > 0 and 0 <= at < slips.size
  claim finishes(oily, slips) == finishes(spread(oily, slips[at]), slips.without(at))

  prove every circuit in 0..oily.size {
    reaches(oily, slips, circuit) == reaches(spread(oily, slips[at]), slips.without(at), circuit)
  } by {
    moves_to_front(oily, slips, at, circuit)
  }
}

proof fn moves_to_front(oily: [Bool], slips: [Int], at: Int, circuit: Int) {
  require oily.size > 0 and 0 <= at < slips.size
  claim reaches(oily, slips, circuit)
    == reaches(spread(oily, slips[at]), slips.without(at), circuit)

  last = slips.size - 1
  if at == last {
    first_or_last(oily, slips[at], slips[..last], circuit)
  } else {
    moves_to_front(oily, slips[..last], at, circuit)
    moves_to_front(oily, slips[..last], at, circuit - slips[last])
  }
}

proof fn first_or_last(oily: [Bool], slip: Int, others: [Int], circuit: Int) {
  require oily.size > 0
  claim reaches(spread(oily, slip), others, circuit)
    == (reaches(oily, others, circuit) or reaches(oily, others, circuit - slip))

  if others.last() is some(last) {
    first_or_last(oily, slip, others[..others.size - 1], circuit)
    first_or_last(oily, slip, others[..others.size - 1], circuit - last)
  }
}

// No slip does better than to double the oil.
pub proof fn slips_at_most_double(oily: [Bool], slips: [Int], limit: Int) {
  require oily.size > 0 and finishes(oily, slips) and slips.size <= limit
  decreases limit
  claim oily_count(oily) * 2.power(limit) >= oily.size

  if slips.is_empty() { return }

  next = spread(oily, slips[0])
  any_slip_can_go_first(oily, slips, 0)
  slips_at_most_double(next, slips.without(0), limit - 1)
  spread_adds_up(oily, slips[0], oily.size)
  rounds_pass_all_the_oil(next, 0, 1)
  rounds_pass_all_the_oil(oily, 0, 1)
  rounds_pass_all_the_oil(oily, -slips[0], 1)
}

proof fn spread_adds_up(oily: [Bool], slip: Int, steps: Int) {
  require 0 <= steps <= oily.size and oily.size > 0
  decreases steps
  claim oil_passed(spread(oily, slip), 0, steps)
    <= oil_passed(oily, 0, steps) + oil_passed(oily, -slip, steps)

  if steps > 0 { spread_adds_up(oily, slip, steps - 1) }
}

// Slips on A that are of its two shortest lengths by turns.
pub spec fn by_turns(least: Size, pairs: Int) -> [Slip] {
  range_list(0, 2 * pairs).map(i => Slip { clutch: 0, teeth: least + i.floor_mod(2) })
}

// With a pair of those for each circuit, oil in the first gets to them all.
pub proof fn two_lengths_finish(oily: [Bool], least: Size) {
  require oily.size > 0 and oily[0]
  claim finishes(oily, lengths(by_turns(least, oily.size)))

  prove every circuit in 0..oily.size {
    reaches(oily, lengths(by_turns(least, oily.size)), circuit)
  } by {
    pairs_reach(
      oily,
      lengths(by_turns(least, oily.size)),
      least,
      oily.size,
      circuit,
      -oily.size * least,
    )
  }
}

// Oil that rides one slip of each pair goes a circuit further each time that it takes the longer.
proof fn pairs_reach(oily: [Bool], slips: [Int], least: Int, pairs: Int, longer: Int, from: Int) {
  require oily.size > 0 and oily[from.floor_mod(oily.size)] and 0 <= longer <= pairs
  require slips.size == 2 * pairs and every i, slip in slips { slip == least + i.floor_mod(2) }
  decreases pairs
  claim reaches(oily, slips, from + pairs * least + longer)

  if pairs == 0 { return }
  pairs_reach(oily, slips[..slips.size - 2], least, pairs - 1, max(longer - 1, 0), from)
}

// Each slip, cut by whole rounds of the circuits to the shortest that its clutch allows.
pub spec fn shortened(clutches: Clutches, slips: [Slip], round: Int) -> [Slip] {
  require 0 < round <= 48

  slips.map(slip => {
    least = clutches.get(slip.clutch)?.least else 0
    Slip { ..slip, teeth: least + (slip.teeth - least).floor_mod(round) }
  })
}

// Going round the circuits again gains nothing.
pub proof fn whole_rounds_are_wasted(oily: [Bool], clutches: Clutches, slips: [Slip]) {
  require 0 < oily.size <= 48

  spec short = lengths(shortened(clutches, slips, oily.size))
  claim finishes(oily, lengths(slips)) == finishes(oily, short)

  prove every circuit in 0..oily.size {
    reaches(oily, lengths(slips), circuit) == reaches(oily, short, circuit)
  } by {
    reaches_alike(oily, lengths(slips), short, circuit, circuit)
  }
}

proof fn reaches_alike(oily: [Bool], a: [Int], b: [Int], here: Int, there: Int) {
  require oily.size > 0 and (here - there).floor_mod(oily.size) == 0
  require a.size == b.size and every i in 0..a.size { (a[i] - b[i]).floor_mod(oily.size) == 0 }
  claim reaches(oily, a, here) == reaches(oily, b, there)

  if a.is_empty() { return }
  last = a.size - 1
  reaches_alike(oily, a[..last], b[..last], here, there)
  reaches_alike(oily, a[..last], b[..last], here - a[last], there - b[last])
}
