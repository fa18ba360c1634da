import ./cliff { Cliff }
import ./descent { Descent }
import ./geometry { Cm, Point, side }
import ./nest { ticks_per_second }
import ./rope { Rope }
import ./spur { Spur }
import ./warden { Warden }

pub fn at(x: Cm, y: Cm) -> Point { Point { x, y } }

// A square spur, whose corners start at the top left.
pub fn block(name: Str, x: Cm, y: Cm, half: Cm = 100) -> Spur {
  (left, right, top, bottom) = (x - half, x + half, y - half, y + half)
  corners: List<Point> = [at(left, top), at(right, top), at(right, bottom), at(left, bottom)]
  Spur { name, center: at(x, y), corners }
}

pub fn wardens_descent(cliff: Cliff) -> Descent {
  var descent = Descent(cliff), warden = Warden()
  while not descent.is_over() and descent.ticks < 120 * ticks_per_second {
    descent.advance(warden.decide(descent))
  }

  descent
}

// Every bend has to pull against its rock. There's only one such way to lay a rope that goes round
// each spur as its end did.
pub fn is_taut(rope: Rope) -> Bool {
  path = rope.path()
  for i, bend in rope.bends {
    :spur(index, turn) = bend.hold else continue
    if side(path[i - 1], bend.at, path[i + 1]) * turn < 0 { return false }
    if side(path[i - 1], bend.at, rope.spurs[index].center) * turn <= 0 { return false }
    if not rope.spurs[index].corners.has(bend.at) { return false }
  }

  true
}
