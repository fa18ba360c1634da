// Helpers for the tests of the rules, which need no page.
import ./cliff { Cliff }
import ./climber { Controls }
import ./coast { cliffs }
import ./descent { Descent }
import ./explorer { cliff_numbered }
import ./geometry { Cm, Point, side }
import ./nest { Nest, ticks_per_second }
import ./rope { Rope }
import ./spur { Spur }
import ./warden { Warden }

pub fn at(x: Cm, y: Cm) -> Point { Point { x, y } }

// A square spur, whose corners start at the top left.
pub fn block(name: Str, x: Cm, y: Cm, half: Cm = 100) -> Spur {
  (left, right, top, bottom) = (x - half, x + half, y - half, y + half)
  corners: List<Point> = [at(left, top), at(right, top), at(right, bottom), at(left, bottom)]
  Spur { name, center: at(x, y), corners }
}

pub const wall = Cliff {
  name: "Test Wall",
  advice: "",
  depth: 3000,
  par_seconds: 20,
  stake: at(1500, 0),
  nests: [Nest { name: "Ledge", at: at(1850, 800), alarm: 200, brood: :eggs(3) }],
  anchors: [at(1450, 1200)],
}

// One of the five by its place in the list, or an uncharted cliff by its number.
pub fn cliff_known_as(id: Int) -> Cliff {
  if id < cliffs.size { cliffs[id] } else { cliff_numbered(id) }
}

pub fn play(edit descent: Descent, controls: Controls, time: Duration) {
  for _ in 0..time.ms() * ticks_per_second / 1000 { descent.advance(controls) }
}

// Pays out rope until the climber is at least this far down, and rests for a second.
pub fn descend_to(edit descent: Descent, y: Int) {
  while descent.rope.end.y < y { descent.advance(Controls { feed: 1 }) }
  play(edit descent, Controls {}, 1s)
}

pub fn wardens_descent(cliff: Cliff) -> Descent {
  var descent = Descent(cliff), warden = Warden()
  while not descent.is_over() and descent.ticks < 120 * ticks_per_second {
    descent.advance(warden.decide(descent))
  }

  descent
}

// Every bend has to pull against its rock. There's only one such way to lay a rope that goes round
// each spur as its end did.
pub fn is_taut(rope: Rope) -> Bool {
  path = rope.path()
  for i, bend in rope.bends {
    :spur(index, turn) = bend.hold else continue
    if side(path[i - 1], bend.at, path[i + 1]) * turn < 0 { return false }
    if side(path[i - 1], bend.at, rope.spurs[index].center) * turn <= 0 { return false }
    if not rope.spurs[index].corners.has(bend.at) { return false }
  }

  true
}

pub fn clips_of(descent: Descent) -> Int {
  descent.rope.bends.count(bend => bend.hold is :anchor(_))
}
