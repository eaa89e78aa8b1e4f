// What's drawn around the gears: the face behind them, the bars that hold them, and their squeaks.
import ./layout { Wheel }
import ./plane { line_through, radians }
import ./play

const hours: List<Text> = [
  "XII", "I", "II", "III", "IIII", "V", "VI", "VII", "VIII", "IX", "X", "XI",
]

pub view Face() {
  <svg
    class="face"
    class.lit={play.status == :oiled}
    viewBox="-100 -100 200 200"
    aria-hidden="true"
  >
    <circle r="99"/>
    <circle class="minutes" r="96.5" pathLength="60"/>
    <circle r="94"/>
    <circle r="72"/>
    for hour, numeral in hours key hour {
      <text y="-78" transform="rotate({hour * 30})">{numeral}</text>
    }
  </svg>
}

pub view Bar(driver: Wheel, wheel: Wheel) {
  <path class="bar" d={line_through([driver.center, wheel.center])}/>
}

// A squeak comes out of the upper of the two notches between a pair of gears.
pub view Squeak(driver: Wheel, wheel: Wheel, is_heard: Bool) {
  upward = wheel.bearing + (if radians(wheel.bearing).cos() > 0.0 { -90.0 } else { 90.0 })
  depth = (110.0 / (1.0 / driver.radius() + 1.0 / wheel.radius())).sqrt()
  spot = driver.center.toward(wheel.bearing, driver.radius()).toward(upward, depth)

  <g
    class="squeak"
    class.heard={is_heard}
    transform="translate({spot.svg()}) rotate({upward + 90.0})"
  >
    <path d="M -3 13 l -4 -6 M 0 12 v -7 M 3 13 l 4 -6"/>
    <text font-size={depth * 0.22}>"eek"</text>
  </g>
}
