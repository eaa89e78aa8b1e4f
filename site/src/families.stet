// Which teeth will meet. If two gears' counts share a factor of 4, then their teeth fall into four
// families, and a tooth only ever meets those of its own. A slip moves every tooth of the running
// gears along to another family.
import ./settling { bezout, comes_round }
import ./train { Tooth, Train }

// How many families there are between a gear and its neighbor, which drives it.
pub fn family_count(train: Train, gear: Int) -> Int {
  require 1 <= gear < train.gears.size

  train.gears[gear].teeth.gcd(train.gears[train.gears[gear].driver].teeth)
}

// The gear's tooth `n` is in family `n % family_count`, and its neighbor's tooth `n` is in family
// `(n - neighbor_lead) % family_count`.
pub fn neighbor_lead(train: Train, gear: Int) -> Int {
  require 1 <= gear < train.gears.size

  train.slipped[gear] + train.gears[gear].seat
}

// Teeth of different families never meet.
pub proof fn only_families_meet(train: Train, gear: Int, ahead: Size) {
  require 1 <= gear < train.gears.size

  spec contact = train.contact(gear, ahead: ahead)
  claim (contact.pusher.number - neighbor_lead(train, gear) - contact.pushed.number)
      % family_count(train, gear)
    == 0
}

// Each of the neighbor's teeth does meet every one of its family on the gear.
pub proof fn whole_families_meet(train: Train, gear: Int, pusher: Int, pushed: Int) {
  require 1 <= gear < train.gears.size

  spec wheel = train.gears[gear]
  spec neighbor = train.gears[wheel.driver]

  require 0 <= pusher < neighbor.teeth and 0 <= pushed < wheel.teeth
  require (pusher - neighbor_lead(train, gear) - pushed) % family_count(train, gear) == 0

  claim any ahead: Size { do_meet(train, gear, pusher, pushed, ahead) }

  lead = neighbor_lead(train, gear)
  turned = train.turned - train.slipped[gear]
  times = (pusher - lead - pushed) / family_count(train, gear)
  (x, y) = bezout(wheel.teeth, neighbor.teeth)
  distance = pushed + times * x * wheel.teeth - turned
  prove turned + lead + distance == pusher - times * y * neighbor.teeth
  comes_round(turned, distance, wheel.teeth, neighbor.teeth)
  comes_round(turned + lead, distance, neighbor.teeth, wheel.teeth)
  prove do_meet(train, gear, pusher, pushed, distance.floor_mod(wheel.teeth * neighbor.teeth))
}

spec fn do_meet(train: Train, gear: Int, pusher: Int, pushed: Int, ahead: Size) -> Bool {
  require 1 <= gear < train.gears.size

  contact = train.contact(gear, ahead: ahead)
  contact.pusher.number == pusher and contact.pushed.number == pushed
}

// A family is due for oil if it has both oily teeth and dry ones.
pub type Prospect = dry | due | oiled

pub fn prospects(train: Train, clutch_gear: Int) -> List<Prospect> {
  List.filled_by(family_count(train, clutch_gear), family => {
    teeth = members(train, clutch_gear, family)
    oily = teeth.count(tooth => train.oily.has(tooth))
    if oily == 0 { Prospect.dry } else if oily < teeth.size { Prospect.due } else { Prospect.oiled }
  })
}

fn members(train: Train, clutch_gear: Int, family: Int) -> List<Tooth> {
  count = family_count(train, clutch_gear)
  neighbor = train.gears[clutch_gear].driver
  var teeth = List<Tooth>()
  for (gear, lead) in [(clutch_gear, 0), (neighbor, neighbor_lead(train, clutch_gear))] {
    for number in 0..train.gears[gear].teeth {
      if (number - lead).floor_mod(count) == family { teeth.push(Tooth { gear, number }) }
    }
  }

  teeth
}
