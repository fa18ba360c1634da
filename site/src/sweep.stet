// The part of the face that the rope has passed over. It's kept as level strips, each with the
// stretches of it that were swept.
import ./geometry { Cm, Point }

pub const strip_height = 10

pub data Stretch { left: Cm, right: Cm } where left < right

pub fn Stretch.has(self, x: Int) -> Bool { @left <= x < @right }

fn Stretch.is_apart(self, other: Stretch) -> Bool { @right < other.left or other.right < @left }

// No two stretches overlap, so nothing that was swept twice is measured twice.
pub type Strip { pub readonly stretches: List<Stretch> = [] }
  claim are_apart(@stretches)

spec fn are_apart(stretches: [Stretch]) -> Bool {
  every i in 0..stretches.size {
    every j in 0..i { stretches[i].is_apart(stretches[j]) }
  }
}

spec fn covers(stretches: [Stretch], x: Int) -> Bool {
  any stretch in stretches { stretch.has(x) }
}

fn Strip.add(edit self, new: Stretch) {
  claim every x: Int {
    covers(@stretches, x) == (covers(old @stretches, x) or new.has(x))
  }

  if @stretches.any(stretch => stretch.left <= new.left and new.right <= stretch.right) { return }
  var joined = new, apart = List<Stretch>()
  for done, stretch in @stretches {
    // What's kept touches neither itself, nor the joined stretch, nor anything still to come.
    invariant are_apart(apart) and every kept in apart { kept.is_apart(joined) }
    invariant every kept in apart {
      every i in done..@stretches.size { kept.is_apart(@stretches[i]) }
    }

    invariant every i in done..@stretches.size {
      @stretches[i].is_apart(new) == @stretches[i].is_apart(joined)
    }

    invariant every x: Int {
      (covers(apart, x) or joined.has(x)) == (covers(@stretches[..done], x) or new.has(x))
    }

    if stretch.is_apart(new) {
      apart.push(stretch)
    } else {
      joined = Stretch {
        left: min(joined.left, stretch.left),
        right: max(joined.right, stretch.right),
      }
    }
  }

  apart.push(joined)
  @stretches = apart
}

pub type Sweep { pub readonly strips: List<Strip> }

pub fn Sweep.new(depth: Size) -> Sweep {
  Sweep { strips: List.filled(depth / strip_height, Strip {}) }
}

pub fn Sweep.square_meters(self) -> Int {
  width = @strips.sum(strip => strip.stretches.sum(stretch => stretch.right - stretch.left))
  (width * strip_height + 5000) / 10_000
}

// Adds what lies between two paths of the rope, which start at the same place.
pub fn Sweep.add(edit self, before: [Point], after: [Point]) {
  var shared = 0
  while shared + 1 < min(before.size, after.size) and before[shared + 1] == after[shared + 1] {
    shared += 1
  }

  @fill(before[shared..] + after[shared..].reversed())
}

// The outline has to end where it starts. Each strip is measured along its middle.
fn Sweep.fill(edit self, outline: [Point]) {
  top = outline.map(point => point.y).min() else return
  bottom = outline.map(point => point.y).max() else return
  var crossings = List<Cm>()
  for row in max(top / strip_height, 0)..min(bottom / strip_height + 1, @strips.size) {
    crossings.clear()
    for i in 1..outline.size {
      if crossing(outline[i - 1], outline[i], row * strip_height + strip_height / 2) is some(x) {
        crossings.push(x)
      }
    }

    crossings.sort()
    for i in 1..crossings.size by 2 {
      (left, right) = (crossings[i - 1], crossings[i])
      if left < right { @strips[row].add(Stretch { left, right }) }
    }
  }
}

// This works from the upper end, so that a line is rounded alike whichever way it's given.
// Otherwise there'd be hairlines between one tick's sweep and the next.
fn crossing(a: Point, b: Point, y: Int) -> Cm? {
  (upper, lower) = if a.y < b.y { (a, b) } else { (b, a) }
  if y < upper.y or y >= lower.y { return none }
  upper.x + (lower.x - upper.x) * (y - upper.y) / (lower.y - upper.y)
}
