// Generated trains, and plain ways to run and check them, for other tests to share.
import ./clutches { Limits, Clutches, Slip, gear_of }
import ./layout { clutch_travel, place }
import ./train { Gear, Train, is_end_gear }

type Factor = Int where 1 <= it <= 48
type Multiple = Int where 0 <= it <= 3

pub data Addition { size: Multiple, driver: u8, seat: u8 }
pub data Move { wait: u8, slip: u8, gear: u8 }

// The tooth counts are multiples of one factor, since that's when oil gets stuck.
pub data Sample {
  factor: Factor,
  first: Multiple,
  second: Addition,
  others: List<Addition>,
  moves: List<Move>,
  wait: u8,
}

pub fn Sample.train(self) -> Train {
  sizes = multiples(@factor, 48)
  var gears: List<Gear> = [Gear { teeth: sizes[@first % sizes.size] }]
  for added in [@second] + @others[..min(@others.size, 3)] {
    teeth = sizes[added.size % sizes.size]
    gears.push(Gear { teeth, driver: added.driver % gears.size, seat: added.seat })
  }

  var train = Train(gears)
  for move in @moves[..min(@moves.size, 3)] {
    run(edit train, move.wait % 40)
    slip_gear(edit train, end_gear(gears, move.gear), move.slip % max(12, 2 * @factor))
  }

  run(edit train, @wait)
  train
}

pub fn end_gear(gears: [Gear], choice: u8) -> Int {
  ends = List.filled_by(gears.size, gear => gear).filter(gear => is_end_gear(gears, gear))
  ends[choice % ends.size]
}

// The sizes of gear, up to `most` teeth, that this factor divides.
pub fn multiples(factor: Int, most: Int) -> List<Int> {
  List.filled_by(most + 1, teeth => teeth).filter(teeth => teeth >= 8 and teeth % factor == 0)
}

type Limit = Int where 1 <= it <= 8

pub data Wear { least: Limit, leeway: Limit? }

pub fn Wear.limits(self) -> Limits {
  leeway = @leeway else return Limits { least: @least }
  Limits { least: @least, most: @least + leeway }
}

pub fn run(edit train: Train, teeth: Int) {
  for _ in 0..teeth { train.turn() }
}

// Slips the last gear.
pub fn slip(edit train: Train, teeth: Int) { slip_gear(edit train, train.gears.size - 1, teeth) }

pub fn slip_gear(edit train: Train, gear: Int, teeth: Int) {
  train.lift(gear)
  run(edit train, teeth)
  train.mesh()
}

// Makes each slip on its clutch's gear, and lets the oil come to rest after it.
pub fn play_out(edit train: Train, clutches: Clutches, slips: [Slip]) {
  for Slip { clutch, teeth } in slips {
    slip_gear(edit train, gear_of(train.gears, clutches, clutch), teeth)
    run_until_still(edit train)
  }
}

// Runs until every gear is back where it began.
pub fn run_full_cycle(edit train: Train) {
  var turned = 0
  loop {
    train.turn()
    turned += 1
    if train.gears.all(gear => turned % gear.teeth == 0) { return }
  }
}

// Runs until each two gears that mesh have come round together, and no tooth has been oiled.
pub fn run_until_still(edit train: Train) {
  var longest = 1
  for gear in train.gears {
    var turned: Int = gear.teeth
    while turned % train.gears[gear.driver].teeth != 0 { turned += gear.teeth }

    longest = max(longest, turned)
  }

  loop {
    before = train.oily.size
    run(edit train, longest)
    if train.oily.size == before { return }
  }
}

// Whether each gear is clear of all but those it meshes with, and any of the last gears that's
// lifted by one of the `clutches` is clear of them all.
pub fn has_room(gears: [Gear], clutches: Int = 1) -> Bool {
  wheels = place(gears)
  for i, wheel in wheels {
    lifted = wheel.center.toward(wheel.bearing, clutch_travel)
    for j, other in wheels {
      if j == i { continue }
      room = wheel.tip_radius() + other.tip_radius() + 2.0
      are_meshed = j == gears[i].driver or i == gears[j].driver
      if not are_meshed and wheel.center.distance_to(other.center) < room { return false }
      if i >= wheels.size - clutches and lifted.distance_to(other.center) < room { return false }
    }
  }

  true
}
