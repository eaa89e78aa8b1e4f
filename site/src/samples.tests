// Generated trains, and plain ways to run and check them, for other tests to share.
import ./game { Clutch }
import ./layout { clutch_travel, place }
import ./train { Gear, Train }

type Factor = Int where 1 <= it <= 6
type Multiple = Int where 0 <= it <= 3

pub data Addition { size: Multiple, driver: u8, seat: u8 }
pub data Move { wait: u8, slip: u8 }

// The tooth counts are multiples of one factor, since that's when oil gets stuck.
pub data Sample {
  factor: Factor,
  first: Multiple,
  second: Addition,
  others: List<Addition>,
  moves: List<Move>,
  wait: u8,
}

pub fn Sample.train(self) -> Train {
  smallest = 8.ceil_div(@factor)
  var gears: List<Gear> = [Gear { teeth: (smallest + @first) * @factor }]
  for added in [@second] + @others[..min(@others.size, 2)] {
    teeth = (smallest + added.size) * @factor
    gears.push(Gear { teeth, driver: added.driver % gears.size, seat: added.seat })
  }

  var train = Train(gears)
  for move in @moves[..min(@moves.size, 3)] {
    run(edit train, move.wait % 40)
    slip(edit train, move.slip % 12)
  }

  run(edit train, @wait)
  train
}

type Limit = Int where 1 <= it <= 8

pub data Wear { least: Limit, leeway: Limit? }

pub fn Wear.clutch(self) -> Clutch {
  leeway = @leeway else return Clutch { least: @least }
  Clutch { least: @least, most: @least + leeway }
}

pub fn run(edit train: Train, teeth: Int) {
  for _ in 0..teeth { train.turn() }
}

pub fn slip(edit train: Train, teeth: Int) {
  train.lift()
  run(edit train, teeth)
  train.mesh()
}

// Runs until every gear is back where it began.
pub fn run_full_cycle(edit train: Train) {
  var turned = 0
  loop {
    train.turn()
    turned += 1
    if train.gears.all(gear => turned % gear.teeth == 0) { return }
  }
}

pub fn run_until_still(edit train: Train) {
  loop {
    before = train.oily.size
    run_full_cycle(edit train)
    if train.oily.size == before { return }
  }
}

// Whether each gear is clear of all but those it meshes with, and a lifted one is clear of them
// all.
pub fn has_room(gears: [Gear]) -> Bool {
  wheels = place(gears)
  for i, wheel in wheels {
    lifted = wheel.center.toward(wheel.bearing, clutch_travel)
    for j, other in wheels[..i] {
      room = wheel.tip_radius() + other.tip_radius() + 2.0
      if j != gears[i].driver and wheel.center.distance_to(other.center) < room { return false }
      if i == wheels.size - 1 and lifted.distance_to(other.center) < room { return false }
    }
  }

  true
}
