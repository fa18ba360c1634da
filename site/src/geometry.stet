// Exact geometry on the cliff's face. Everything is in whole centimeters, so no rule depends on how
// a float was rounded.

pub type Cm = Int where -10_000 <= it <= 10_000
pub type Distance = Int where 0 <= it <= 1000

// A place on the face. x runs to the right, and y runs down from the cliff's top.
pub data Point { x: Cm, y: Cm }

// Tells which side of the line from `a` to `b` the point is on. It's positive if going from `a` to
// `b` and then to the point turns clockwise on the screen, and zero if all three are in line.
pub fn side(a: Point, b: Point, point: Point) -> Int {
  (b.x - a.x) * (point.y - a.y) - (b.y - a.y) * (point.x - a.x)
}

// Whether someone who is `out` from the face at `point` is within `radius` of `center`.
pub fn is_within(point: Point, out: Distance, center: Point, radius: Distance) -> Bool {
  // The climber is measured just as the end of the rope is.
  spec end = Share { part: 1, whole: 1 }
  claim result == Span { from: center, to: point, out }.is_near_at(end, center, radius)

  (across, down) = (center.x - point.x, center.y - point.y)
  across * across + down * down + out * out <= radius * radius
}

// A straight length of rope. It starts on the face, and ends `out` from it.
pub data Span { from: Point, to: Point, out: Distance = 0 }

// A fraction of the way along a span.
pub spec data Share { part: Int, whole: Int }

// Whether the point at this share of the span is within `radius` of `center`. Both sides are
// multiplied by the share's `whole`, so that nothing is divided.
pub spec fn Span.is_near_at(self, share: Share, center: Point, radius: Int) -> Bool {
  across = (@to.x - @from.x) * share.part - (center.x - @from.x) * share.whole
  down = (@to.y - @from.y) * share.part - (center.y - @from.y) * share.whole
  out = @out * share.part
  0 <= share.part <= share.whole
    and share.whole > 0
    and across * across + down * down + out * out <= radius * radius * share.whole * share.whole
}

// Whether any point of the span is within `radius` of `center`.
pub fn Span.comes_within(self, center: Point, radius: Distance) -> Bool {
  claim result == any share: Share { @is_near_at(share, center, radius) }

  (across, down) = (@to.x - @from.x, @to.y - @from.y)
  (center_across, center_down) = (center.x - @from.x, center.y - @from.y)
  length = across * across + down * down + @out * @out
  along = across * center_across + down * center_down
  excess = center_across * center_across + center_down * center_down - radius * radius

  // At a share t of the span, the squared distance exceeds the squared radius by
  // `length * t * t - 2 * along * t + excess`.
  prove every share: Share {
    @is_near_at(share, center, radius) == dips_at(length, along, excess, share)
  }

  dips_to_zero(length, along, excess)
}

spec fn dips_at(a: Int, b: Int, c: Int, t: Share) -> Bool {
  0 <= t.part <= t.whole
    and t.whole > 0
    and a * t.part * t.part - 2 * b * t.part * t.whole + c * t.whole * t.whole <= 0
}

type Product = Int where -1_000_000_000 <= it <= 1_000_000_000

// Whether `a * t * t - 2 * b * t + c` is ever zero or less, for t from 0 to 1. It's least where t
// is `b / a`, or at the end that's nearer to that.
fn dips_to_zero(a: Product, b: Product, c: Product) -> Bool {
  require a >= 0
  claim result == any t: Share { dips_at(a, b, c, t) }

  if b <= 0 {
    prove dips_at(a, b, c, Share { part: 0, whole: 1 }) == (c <= 0)

    return c <= 0
  }

  if b >= a {
    prove dips_at(a, b, c, Share { part: 1, whole: 1 }) == (a - 2 * b + c <= 0)

    return a - 2 * b + c <= 0
  }

  prove if a * c <= b * b { dips_at(a, b, c, Share { part: b, whole: a }) }

  prove every t: Share {
    if dips_at(a, b, c, t) { a * c <= b * b }
  } by {
    least_between(a, b, c, t)
  }

  a * c <= b * b
}

proof fn least_between(a: Int, b: Int, c: Int, t: Share) {
  require a > 0 and dips_at(a, b, c, t)
  claim a * c <= b * b

  // This completes the square.
  miss = a * t.part - b * t.whole
  prove miss * miss >= 0
}
