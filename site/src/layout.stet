// Where the gears stand and how their teeth are cut. Both follow from the tooth counts and seats,
// so that the teeth which touch in the picture are those which touch in the rules.
import math { pi }
import ./plane { Point, polar, radians }
import ./train { Gear, ToothCount }

const radius_per_tooth = 5.0
const tooth_height = 6.8
const gap_depth = 9.0
const pressure_angle = 23.0

// Half a tooth's width, as a part of the step from one tooth to the next. The teeth are narrower
// than their gaps, so each touches only the one tooth that it pushes or that pushes it.
pub const half_width = 0.215

// How far the clutch pulls its gear away, which is enough for the teeth to clear each other.
pub const clutch_travel = 2.0 * tooth_height + 8.0

// `start` is the angle of tooth 0 before the gear has turned, and `spin` is 1 for clockwise or -1.
// `bearing` is the direction in which the gear lies from its driver.
pub data Wheel { teeth: ToothCount, center: Point, start: F64, spin: F64, bearing: F64 }

pub fn Wheel.step(self) -> F64 { 360.0 / F64(@teeth) }
pub fn Wheel.radius(self) -> F64 { F64(@teeth) * radius_per_tooth }
pub fn Wheel.tip_radius(self) -> F64 { @radius() + tooth_height }
pub fn Wheel.root_radius(self) -> F64 { @radius() - gap_depth }

pub fn Wheel.rotation(self, teeth_turned: F64) -> F64 { @start + @spin * teeth_turned * @step() }

// A tooth's angle from tooth 0.
pub fn Wheel.tooth_angle(self, number: Int) -> F64 { -@spin * F64(number) * @step() }

pub fn place(gears: [Gear]) -> List<Wheel> {
  first = Wheel { teeth: gears[0].teeth, center: Point {}, start: -90.0, spin: 1.0, bearing: 0.0 }
  var wheels: List<Wheel> = [first]
  for gear in gears[1..] { wheels.push(beside(wheels[gear.driver], gear)) }

  wheels
}

// The front of the driver's tooth meets the back of tooth 0, on the line between the two centers.
fn beside(driver: Wheel, gear: Gear) -> Wheel {
  bearing = driver.rotation(half_width - F64(gear.seat))
  center = driver.center.toward(bearing, F64(driver.teeth + gear.teeth) * radius_per_tooth)
  spin = -driver.spin
  start = bearing + 180.0 + spin * half_width * 360.0 / F64(gear.teeth)
  Wheel { teeth: gear.teeth, center, start, spin, bearing }
}

// A gear as a clockmaker would sketch it, with the rough direction in which it lies from its
// driver.
pub data Sketch { teeth: ToothCount, driver: Size = 0, bearing: F64 = 0.0 }

// Gives each gear the seat that's nearest to its bearing.
pub fn assemble(sketches: [Sketch]) -> List<Gear> {
  var gears: List<Gear> = [Gear { teeth: sketches[0].teeth }]
  for Sketch { teeth, driver, bearing } in sketches[1..] {
    wheel = place(gears)[driver]
    steps = half_width - wheel.spin * (bearing - wheel.start) / wheel.step()
    seat = steps.round().to_int() else panic("a bearing isn't a number")
    gears.push(Gear { teeth, driver, seat: seat.floor_mod(wheel.teeth) })
  }

  gears
}

// The outline of a tooth that points right, from the gap before it to the gap after it. Its sides
// are involutes, which roll on each other without parting or overlapping.
pub fn Wheel.tooth_outline(self) -> List<Point> {
  radii = List.filled_by(7, i => @root_radius() + (gap_depth + tooth_height) * F64(i) / 6.0)
  [polar(@root_radius(), -@step() / 2.0)]
    + radii.map(radius => polar(radius, -@flank_angle(radius)))
    + radii.reversed().map(radius => polar(radius, @flank_angle(radius)))
    + [polar(@root_radius(), @step() / 2.0)]
}

fn Wheel.flank_angle(self, radius: F64) -> F64 {
  base = @radius() * radians(pressure_angle).cos()
  half_width * @step() + involute(base, @radius()) - involute(base, radius)
}

// How many degrees a thread's end has moved round, when it has unwound from `base` out to `radius`.
fn involute(base: F64, radius: F64) -> F64 {
  angle = min(base / radius, 1.0).acos()
  (angle.tan() - angle) * 180.0 / pi
}

// The smallest viewBox that holds the wheels, with a margin on every side.
pub fn view_box(wheels: [Wheel], margin: F64) -> Text {
  var left = 0.0, right = 0.0, top = 0.0, bottom = 0.0
  for wheel in wheels {
    reach = wheel.tip_radius() + margin
    left = min(left, wheel.center.x - reach)
    right = max(right, wheel.center.x + reach)
    top = min(top, wheel.center.y - reach)
    bottom = max(bottom, wheel.center.y + reach)
  }

  [left, top, right - left, bottom - top].map(side => side.to_fixed(1)).join(" ")
}
