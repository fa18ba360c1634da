// What a cliff is made of.
import math { tau }
import random
import ./climber { Axis }
import ./geometry { Cm, Point }
import ./nest { Nest }
import ./spur { Spur }
import ./vector { Vector }

// One part of the warden's way down. `look` names a nest by its place in the list, and `bound` is a
// kick, with the keys that are held until it lands.
pub type Leg = go(x: Cm, y: Cm) | look(nest: Size) | clip | bound(run: Axis, feed: Axis)

pub data Cliff {
  name: Text,
  advice: Text,
  depth: Size,
  par_seconds: u8,
  stake: Point,
  nests: List<Nest>,
  spurs: List<Spur> = [],
  anchors: List<Point> = [],
  route: List<Leg> = [],
  // This makes its rock look different from that of other cliffs of its depth.
  rock_seed: Int = 0,
}

// A craggy spur. Its corners are unevenly spaced round an ellipse, which keeps it convex.
pub fn crag(name: Str, x: Cm, y: Cm, half_width: F64, half_height: F64) -> Spur {
  center = Point { x, y }
  var rng = random.new(x * 7 + y), corners = List<Point>()
  for i in 0..7 {
    angle = tau * ((F64(i) + rng.float() * 0.5 - 0.25) / 7.0 - 0.25)
    offset = Vector { x: angle.cos() * half_width, y: angle.sin() * half_height }
    corners.push((Vector.of(center) + offset).rounded())
  }

  Spur { name, center, corners }
}
