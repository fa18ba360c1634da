// What lies between two paths, and where a level line crosses the outline of that.
import ./geometry { Cm, Point }

// Two paths from one place, with their ends joined, make a loop. A point is inside it if the level
// line that runs left from the point cuts the loop an odd number of times.
pub spec fn lies_between(before: [Point], after: [Point], x: Int, y: Int) -> Bool {
  if before.is_empty() or after.is_empty() { return false }
  step = cut(before[before.size - 1], after[after.size - 1], x, y)
  (cuts(before, x, y) + step + cuts(after, x, y)) % 2 == 1
}

pub spec fn cuts(path: [Point], x: Int, y: Int) -> Int {
  claim result >= 0

  if path.size < 2 { return 0 }
  cuts(path[..path.size - 1], x, y) + cut(path[path.size - 2], path[path.size - 1], x, y)
}

pub spec fn cut(a: Point, b: Point, x: Int, y: Int) -> Int {
  if crossing(a, b, y) is some(at) and at <= x { 1 } else { 0 }
}

pub spec fn count_to(crossings: [Cm], x: Int) -> Int { crossings.count(at => at <= x) }

pub fn is_between(before: [Point], after: [Point], point: Point) -> Bool {
  claim result == lies_between(before, after, point.x, point.y)

  step = [before.last() else return false, after.last() else return false]
  (cuts_left_of(before, point) + cuts_left_of(step, point) + cuts_left_of(after, point)) % 2 == 1
}

fn cuts_left_of(path: [Point], point: Point) -> Int {
  proved require path.size > 0
  claim result == cuts(path, point.x, point.y)

  var count = 0
  for i in 1..path.size {
    invariant count == cuts(path[..i], point.x, point.y)

    if crossing(path[i - 1], path[i], point.y) is some(x) and x <= point.x { count += 1 }
  }

  count
}

// The list is passed in so that one can serve for every strip.
pub fn find_crossings(edit crossings: List<Cm>, outline: [Point], y: Int) {
  proved require outline.size > 0 and outline.first() == outline.last()
  claim crossings.size % 2 == 0
  claim every x: Int { count_to(crossings, x) == cuts(outline, x, y) }

  crossings.clear()
  for i in 1..outline.size {
    invariant (crossings.size % 2 == 0) == ((outline[0].y <= y) == (outline[i - 1].y <= y))
    invariant every x: Int { count_to(crossings, x) == cuts(outline[..i], x, y) }

    if crossing(outline[i - 1], outline[i], y) is some(x) { crossings.push(x) }
  }
}

// This works from the upper end, so that a line is rounded alike whichever way it's given.
// Otherwise there'd be hairlines between one tick's sweep and the next.
fn crossing(a: Point, b: Point, y: Int) -> Cm? {
  claim (result is not none) == (min(a.y, b.y) <= y < max(a.y, b.y))

  // It's less than a centimeter from the true line.
  claim if result is some(x) {
    ((x - a.x) * (b.y - a.y) - (b.x - a.x) * (y - a.y)).abs() < (b.y - a.y).abs()
  }

  (upper, lower) = if a.y < b.y { (a, b) } else { (b, a) }
  if y < upper.y or y >= lower.y { return none }
  upper.x + (lower.x - upper.x) * (y - upper.y) / (lower.y - upper.y)
}
