import ./geometry { Point }

// A position or a velocity on the face, in centimeters, with y pointing down.
pub data Vector { x: F64 = 0.0, y: F64 = 0.0 }
pub Vector is vector

pub fn Vector.of(point: Point) -> Vector { Vector { x: F64(point.x), y: F64(point.y) } }

pub fn Vector.rounded(self) -> Point {
  claim if -10_000.0 <= @x <= 10_000.0 { F64(result.x) == @x.round() }
  claim if -10_000.0 <= @y <= 10_000.0 { F64(result.y) == @y.round() }

  Point {
    x: @x.round().to_int_clamped(-10_000, 10_000),
    y: @y.round().to_int_clamped(-10_000, 10_000),
  }
}

pub fn Vector.length(self) -> F64 { (@x * @x + @y * @y).sqrt() }
pub fn Vector.dot(self, other: Vector) -> F64 { @x * other.x + @y * other.y }

// A vector of zero has no direction of its own, so it's taken to hang straight down.
pub fn Vector.direction(self) -> Vector {
  if @length() == 0.0 { Vector { y: 1.0 } } else { self / @length() }
}

// A quarter turn, which takes down to right.
pub fn Vector.turned(self) -> Vector { Vector { x: @y, y: -@x } }
