// Points and angles as SVG has them: y grows downward, and degrees go clockwise from the right.
import math { pi }

pub data Point { x: F64 = 0.0, y: F64 = 0.0 }

pub fn radians(degrees: F64) -> F64 { degrees * pi / 180.0 }

pub fn polar(radius: F64, degrees: F64) -> Point { Point {}.toward(degrees, radius) }

pub fn Point.toward(self, degrees: F64, distance: F64) -> Point {
  Point { x: @x + distance * radians(degrees).cos(), y: @y + distance * radians(degrees).sin() }
}

pub fn Point.distance_to(self, other: Point) -> F64 { (@x - other.x).hypot(@y - other.y) }

// The point as a path or a transform spells it.
pub fn Point.svg(self) -> Text { "{@x.to_fixed(2)} {@y.to_fixed(2)}" }

pub fn line_through(points: [Point]) -> Text { "M " + points.map(point => point.svg()).join(" L ") }

// The outline of a part of a ring, which has to be less than a whole turn.
pub fn ring_part(inner: F64, outer: F64, from: F64, to: F64) -> Text {
  long_way = if to - from > 180.0 { 1 } else { 0 }
  "M {polar(outer, from).svg()} A {outer} {outer} 0 {long_way} 1 {polar(outer, to).svg()} "
    + "L {polar(inner, to).svg()} A {inner} {inner} 0 {long_way} 0 {polar(inner, from).svg()} Z"
}
