// Points on the page, where y grows downward. Angles are in turns, clockwise from the top.

pub const radians_per_turn = 6.283185307179586

pub data Point { x: Int, y: Int }

pub const origin = Point { x: 0, y: 0 }

pub fn rounded(x: F64, y: F64) -> Point {
  Point { x: x.round().to_int_clamped(), y: y.round().to_int_clamped() }
}

pub fn polar(distance: F64, turns: F64) -> Point {
  angle = turns * radians_per_turn
  rounded(distance * angle.sin(), -distance * angle.cos())
}

pub fn Point.distance_to(self, other: Point) -> F64 {
  (across, down) = (F64(other.x - @x), F64(other.y - @y))
  (across * across + down * down).sqrt()
}

pub fn Point.toward(self, other: Point, fraction: F64) -> Point {
  rounded(F64(@x) + F64(other.x - @x) * fraction, F64(@y) + F64(other.y - @y) * fraction)
}

// The direction in which `other` lies, from 0 up to 1.
pub fn Point.turns_to(self, other: Point) -> F64 {
  (F64(other.x - @x).atan2(F64(@y - other.y)) / radians_per_turn).floor_mod(1.0)
}

expect polar(10.0, 0.0) == Point { x: 0, y: -10 }
expect polar(10.0, 0.25) == Point { x: 10, y: 0 }
expect origin.turns_to(Point { x: -7, y: 0 }) == 0.75
expect Point { x: 1, y: 1 }.distance_to(Point { x: 4, y: 5 }) == 5.0
