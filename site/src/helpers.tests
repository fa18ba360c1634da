import ./cliff { Cliff }
import ./descent { Descent }
import ./geometry { Cm, Point }
import ./nest { ticks_per_second }
import ./spur { Spur }
import ./warden { Warden }

pub fn at(x: Cm, y: Cm) -> Point { Point { x, y } }

// A square spur, whose corners start at the top left.
pub fn block(name: Str, x: Cm, y: Cm, half: Cm = 100) -> Spur {
  (left, right, top, bottom) = (x - half, x + half, y - half, y + half)
  corners: List<Point> = [at(left, top), at(right, top), at(right, bottom), at(left, bottom)]
  Spur { name, center: at(x, y), corners }
}

pub fn wardens_descent(cliff: Cliff) -> Descent {
  var descent = Descent(cliff), warden = Warden()
  while not descent.is_over() and descent.ticks < 120 * ticks_per_second {
    descent.advance(warden.decide(descent))
  }

  descent
}
