import ./clocks
import ./samples { Sample, slip_gear }
import ./train { Train }

// Where a tooth's front (side 1) or its back (side -1) crosses the circle on which the gear rolls.
fn flank(wheel: Wheel, turned: Int, number: Int, side: F64) -> Point {
  middle = wheel.rotation(F64(turned)) + wheel.tooth_angle(number)
  wheel.center.toward(
    middle + side * wheel.spin * wheel.flank_angle(wheel.radius()),
    wheel.radius(),
  )
}

fn check_contacts(train: Train) {
  wheels = place(train.gears)
  for gear in 1..wheels.size {
    contact = train.contact(gear)
    turned = train.turned - train.slipped[gear]
    front = flank(wheels[contact.pusher.gear], train.turned, contact.pusher.number, 1.0)
    back = flank(wheels[gear], turned, contact.pushed.number, -1.0)
    expect front.distance_to(back) < 0.001
  }
}

test "the teeth that touch in the rules touch in the picture" (sample: Sample) {
  check_contacts(sample.train())
}

test "on every clock, teeth that touch are drawn touching, all the way round and after each slip" {
  clock = clocks.all[each(0..clocks.all.size)]
  var train = Train(clock.gears())
  for teeth in 1..=4 {
    for _ in 0..48 {
      check_contacts(train)
      train.turn()
    }

    slip_gear(edit train, clock.sketch.size - 1 - teeth % clock.clutches.size, teeth)
  }
}

test "a gear is seated within half a tooth of its bearing" (teeth: ToothCount, degrees: i16) {
  bearing = F64(degrees)
  wheels = place(assemble([
    Sketch { teeth: 20 },
    Sketch { teeth },
    Sketch { teeth: 9, driver: 1, bearing },
  ]))
  error = radians(wheels[2].bearing - bearing)
  expect error.cos() >= radians(180.001 / F64(teeth)).cos()
}

test "a tooth of any gear has a flat tip, and a gap beside its root" (teeth: ToothCount) {
  wheel = place([Gear { teeth }])[0]
  expect wheel.flank_angle(wheel.tip_radius()) > 0.0
  expect wheel.flank_angle(wheel.root_radius()) < wheel.step() / 2.0
}
