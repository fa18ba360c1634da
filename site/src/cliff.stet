// What a cliff is made of.
import math { tau }
import random
import ./geometry { Cm, Point }
import ./nest { Nest }
import ./spur { Spur }
import ./vector { Vector }

pub data Cliff {
  name: Text,
  advice: Text,
  depth: Size,
  stake: Point,
  nests: List<Nest>,
  spurs: List<Spur> = [],
  anchors: List<Point> = [],
}

// A craggy spur. Its corners are unevenly spaced round an ellipse, which keeps it convex.
pub fn crag(name: Str, x: Cm, y: Cm, half_width: F64, half_height: F64) -> Spur {
  center = Point { x, y }
  var rng = random.new(x * 7 + y), corners = List<Point>()
  for i in 0..7 {
    angle = tau * ((F64(i) + rng.float() * 0.5 - 0.25) / 7.0 - 0.25)
    offset = Vector { x: angle.cos() * half_width, y: angle.sin() * half_height }
    corners.push((Vector.of(center) + offset).rounded())
  }

  Spur { name, center, corners }
}
