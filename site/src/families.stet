// Which teeth will meet. If two gears' counts share a factor of 4, then their teeth fall into four
// families, and a tooth only ever meets those of its own. A slip moves every tooth of the running
// gears along to another family.
import ./circuits {
  circuit_of, circuits_at, contact_is_in_one_circuit, offset, reach_at, shared_factor,
}
import ./settling { bezout, comes_round }
import ./train { Tooth, Train }

// How many families there are between the clutch gear and its neighbor.
pub fn family_count(train: Train) -> Int {
  gear = train.gears[train.clutch_gear()]
  gear.teeth.gcd(train.gears[gear.driver].teeth)
}

// The clutch gear's tooth `n` is in family `n % family_count`, and its neighbor's tooth `n` is in
// family `(n - neighbor_lead) % family_count`.
pub fn neighbor_lead(train: Train) -> Int { train.slipped + train.gears[train.clutch_gear()].seat }

// Teeth of different families never meet.
pub proof fn only_families_meet(train: Train, ahead: Size) {
  spec contact = train.contact(train.clutch_gear(), ahead: ahead)
  claim (contact.pusher.number - neighbor_lead(train) - contact.pushed.number) % family_count(train)
    == 0
}

// Each of the neighbor's teeth does meet every one of its family on the clutch gear.
pub proof fn whole_families_meet(train: Train, pusher: Int, pushed: Int) {
  spec gear = train.gears[train.clutch_gear()]
  spec neighbor = train.gears[gear.driver]

  require 0 <= pusher < neighbor.teeth and 0 <= pushed < gear.teeth
  require (pusher - neighbor_lead(train) - pushed) % family_count(train) == 0

  claim any ahead: Size { do_meet(train, pusher, pushed, ahead) }

  times = (pusher - neighbor_lead(train) - pushed) / family_count(train)
  (x, y) = bezout(gear.teeth, neighbor.teeth)
  distance = pushed + times * x * gear.teeth - train.turned
  prove train.turned + neighbor_lead(train) + distance == pusher - times * y * neighbor.teeth
  comes_round(train.turned, distance, gear.teeth, neighbor.teeth)
  comes_round(train.turned + neighbor_lead(train), distance, neighbor.teeth, gear.teeth)
  prove do_meet(train, pusher, pushed, distance.floor_mod(gear.teeth * neighbor.teeth))
}

spec fn do_meet(train: Train, pusher: Int, pushed: Int, ahead: Size) -> Bool {
  contact = train.contact(train.clutch_gear(), ahead: ahead)
  contact.pusher.number == pusher and contact.pushed.number == pushed
}

// A family is due for oil if it has both oily teeth and dry ones.
pub type Prospect = dry | due | oiled

pub fn prospects(train: Train) -> List<Prospect> {
  List.filled_by(family_count(train), family => {
    teeth = members(train, family)
    oily = teeth.count(tooth => train.oily.has(tooth))
    if oily == 0 { Prospect.dry } else if oily < teeth.size { Prospect.due } else { Prospect.oiled }
  })
}

fn members(train: Train, family: Int) -> List<Tooth> {
  count = family_count(train)
  clutch_gear = train.clutch_gear()
  var teeth = List<Tooth>()
  for (gear, lead) in [(clutch_gear, 0), (train.gears[clutch_gear].driver, neighbor_lead(train))] {
    for number in 0..train.gears[gear].teeth {
      if (number - lead).floor_mod(count) == family { teeth.push(Tooth { gear, number }) }
    }
  }

  teeth
}

// Oil can also travel by way of other gears. Over the whole train, the families join up into
// `shared_factor` circuits. Each has the same number of teeth, and oil never leaves its own.
// This says which of them have oil.
pub fn oily_circuits(train: Train) -> List<Bool> {
  claim result == circuits_at(train, train.slipped)

  // A tooth's number and its gear's offset add up to the same circuit wherever two teeth touch.
  var offsets: List<Int> = [0]
  for gear in 1..train.gears.size {
    invariant offsets.size == gear
    invariant every i in 0..gear {
      offsets[i].floor_mod(shared_factor(train.gears))
        == offset(train.gears, train.slipped, i).floor_mod(shared_factor(train.gears))
    }

    proof contact_is_in_one_circuit(train, train.slipped, gear)
    contact = train.contact(gear)
    offsets.push(offsets[contact.pusher.gear] + contact.pusher.number - contact.pushed.number)
  }

  var circuits = List.filled(shared_factor(train.gears), false)
  for tooth in train.oily {
    invariant circuits.size == shared_factor(train.gears)
    invariant every i in 0..circuits.size {
      circuits[i] == any seen in train.oily {
        not _rest.has(seen) and circuit_of(train, train.slipped, seen) == i
      }
    }

    prove (tooth.number + offsets[tooth.gear]).floor_mod(circuits.size)
      == circuit_of(train, train.slipped, tooth)
    circuits[(tooth.number + offsets[tooth.gear]).floor_mod(circuits.size)] = true
  }

  circuits
}

// How many teeth will be oily in the end, if the train runs in mesh from where it stands.
pub fn final_reach(train: Train) -> Int {
  claim result == reach_at(train, train.slipped)

  circuits = oily_circuits(train)
  circuits.count(is_oily => is_oily) * train.tooth_count() / circuits.size
}
