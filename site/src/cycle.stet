// Looks ahead through a full cycle of the train, to see whether the oil has anywhere left to go.
import ./train { Tooth, ToothCount, Train, is_one_turn_after }

// How many teeth two gears turn before the same pair meets again.
fn cycle_length(a: ToothCount, b: ToothCount) -> Int {
  claim 0 < result <= a * b and result % a == 0 and result % b == 0

  a / a.gcd(b) * b
}

// Whether an oily tooth will meet a dry one at this gear, `ahead` teeth from now.
fn passes_oil(train: Train, gear: Int, ahead: Size) -> Bool {
  require 1 <= gear < train.gears.size

  contact = train.contact(gear, ahead: ahead)
  train.oily.has(contact.pusher) != train.oily.has(contact.pushed)
}

// Whether the train is in mesh, and a full cycle would bring no oil to a dry tooth.
pub fn has_stopped_spreading(train: Train) -> Bool {
  claim result
    == (train.lifted is none and every gear in 1..train.gears.size { is_settled(train, gear) })

  for gear in 1..train.gears.size {
    if not is_settled(train, gear) { return false }
  }

  train.lifted is none
}

fn is_settled(train: Train, gear: Int) -> Bool {
  require 1 <= gear < train.gears.size
  claim result == every ahead in 0..cycle_at(train, gear) { not passes_oil(train, gear, ahead) }

  for ahead in 0..cycle_at(train, gear) {
    if passes_oil(train, gear, ahead) { return false }
  }

  true
}

fn cycle_at(train: Train, gear: Int) -> Int {
  require 1 <= gear < train.gears.size

  cycle_length(train.gears[gear].teeth, train.gears[train.gears[gear].driver].teeth)
}

proof fn stays_settled(train: Train, gear: Int, ahead: Size) {
  require 1 <= gear < train.gears.size and is_settled(train, gear)
  claim not passes_oil(train, gear, ahead)

  contacts_repeat(train, gear, ahead)
}

// A cycle holds every pair that will ever meet.
proof fn contacts_repeat(train: Train, gear: Int, ahead: Size) {
  require 1 <= gear < train.gears.size
  claim train.contact(gear, ahead: ahead)
    == train.contact(gear, ahead: ahead % cycle_at(train, gear))

  cycle = cycle_at(train, gear)
  wheel = train.gears[gear]
  wraps(train.turned - train.slipped[gear], ahead, cycle, wheel.teeth)
  wraps(train.turned + wheel.seat, ahead, cycle, train.gears[wheel.driver].teeth)
}

// Once the oil has stopped, any two teeth that will ever meet are both oily or both dry.
pub proof fn stopped_teeth_match(train: Train, gear: Int, ahead: Size) {
  require has_stopped_spreading(train) and 1 <= gear < train.gears.size

  spec contact = train.contact(gear, ahead: ahead)
  claim train.oily.has(contact.pusher) == train.oily.has(contact.pushed)

  stays_settled(train, gear, ahead)
}

proof fn wraps(start: Int, ahead: Int, cycle: Int, teeth: Int) {
  require start >= 0 and ahead >= 0 and cycle > 0 and teeth > 0 and cycle % teeth == 0
  claim (start + ahead) % teeth == (start + ahead % cycle) % teeth
}

// Once the oil has stopped, a turn oils no tooth and leaves it stopped. So no later turn does.
pub proof fn stopped_oil_stays_put(now: Train, next: Train) {
  require has_stopped_spreading(now) and is_one_turn_after(next, now)
  claim every tooth: Tooth { next.oily.has(tooth) == now.oily.has(tooth) }
  claim has_stopped_spreading(next)

  prove every gear in 1..now.gears.size { not passes_oil(now, gear, 1) }
  prove every tooth: Tooth { next.oily.has(tooth) == now.oily.has(tooth) }
  prove every gear in 1..now.gears.size {
    every ahead in 0..cycle_at(next, gear) { not passes_oil(next, gear, ahead) }
  } by {
    stays_settled(now, gear, ahead + 1)
  }
}

// Each of these trains is one turn after the one before.
spec fn is_run(trains: [Train]) -> Bool {
  every i in 1..trains.size { is_one_turn_after(trains[i], trains[i - 1]) }
}

// Until the oil has stopped, the longest cycle oils a dry tooth. None loses its oil, so in the end
// it has to stop.
pub proof fn spreading_oil_reaches_a_tooth(trains: [Train]) {
  require is_run(trains) and trains.size > 48 * 48
  require trains[0].lifted is none and not has_stopped_spreading(trains[0])
  claim any tooth in trains[trains.size - 1].oily { not trains[0].oily.has(tooth) }

  first = trains[0]
  last = trains[trains.size - 1]
  prove every gear in 1..first.gears.size {
    every ahead in 0..cycle_at(first, gear) {
      if passes_oil(first, gear, ahead) {
        any tooth in last.oily { not first.oily.has(tooth) }
      }
    }
  } by {
    // Teeth that face each other now will pass the oil when they next come round.
    turns = if ahead == 0 { cycle_at(first, gear) } else { ahead }
    contacts_repeat(first, gear, turns)
    run_keeps_its_oil(trains, 0, turns - 1)
    run_keeps_its_oil(trains, turns, trains.size - 1)
    contact = first.contact(gear, ahead: ahead)
    prove trains[turns].contact(gear) == contact
    prove trains[turns].oily.has(contact.pusher) and trains[turns].oily.has(contact.pushed)
  }
}

proof fn run_keeps_its_oil(trains: [Train], from: Int, to: Int) {
  require is_run(trains) and 0 <= from <= to < trains.size and trains[from].lifted is none
  decreases to
  claim trains[to].gears == trains[from].gears and trains[to].lifted is none
  claim trains[to].turned == trains[from].turned + to - from
    and trains[to].slipped == trains[from].slipped
  claim every tooth in trains[from].oily { trains[to].oily.has(tooth) }

  if to > from { run_keeps_its_oil(trains, from, to - 1) }
}
