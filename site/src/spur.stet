// A spur is a convex block of rock. It stands out further than anyone can kick, so the rope has to
// go round it.
import ./geometry { Point, Share, side }
import ./spur_lemmas { edge_keeps_out, line_keeps_out }

// The corners run clockwise on the screen, round the center.
pub data Spur { name: Text, center: Point, corners: List<Point> } where corners.size >= 3

pub fn Spur.corner_after(self, index: Size) -> Point {
  require index < @corners.size

  @corners[if index + 1 == @corners.size { 0 } else { index + 1 }]
}

// This is positive if the point is on the rock's side of the edge that starts at a corner.
pub fn Spur.depth_behind(self, edge: Size, point: Point) -> Int {
  require edge < @corners.size

  side(@corners[edge], @corner_after(edge), point)
}

// Whether the point at this share of the way from one point to another is inside the rock, which is
// to say behind every edge.
pub spec fn Spur.is_entered_at(self, from: Point, to: Point, share: Share) -> Bool {
  0 <= share.part <= share.whole and share.whole > 0 and every edge in 0..@corners.size {
    @depth_behind(edge, from) * (share.whole - share.part) + @depth_behind(edge, to) * share.part
      > 0
  }
}

pub spec fn Spur.is_entered(self, from: Point, to: Point) -> Bool {
  opaque

  any share: Share { @is_entered_at(from, to, share) }
}

// Whether a straight line from one point to another stays out of the rock. It may touch it.
pub fn Spur.is_cleared(self, from: Point, to: Point) -> Bool {
  claim if result { not @is_entered(from, to) }

  for edge in 0..@corners.size {
    if @depth_behind(edge, from) <= 0 and @depth_behind(edge, to) <= 0 {
      prove every share: Share { not @is_entered_at(from, to, share) } by {
        edge_keeps_out(self, edge, from, to, share)
      }

      return true
    }
  }

  if from == to { return false }
  for sign in [-1, 1] {
    if @corners.all(corner => side(from, to, corner) * sign >= 0) {
      prove every share: Share { not @is_entered_at(from, to, share) } by {
        line_keeps_out(self, from, to, share, sign)
      }

      return true
    }
  }

  false
}

// Imagine a plumb line that hangs from the spur's center. This gives 1 for a step that crosses it
// to the right, -1 for one that crosses it to the left, and otherwise 0. Added up along a path, it
// tells which way round the spur that path goes.
pub fn Spur.crossing(self, from: Point, to: Point) -> Int {
  turn = side(from, to, @center)
  if from.x <= @center.x < to.x and turn < 0 { return 1 }
  if to.x <= @center.x < from.x and turn > 0 { return -1 }
  0
}

// This is what makes crossings worth counting. Round a triangle they add up to nothing, unless the
// spur's center is inside it. So they tell a length of rope from one on the other side of the spur.
pub proof fn crossings_tell_sides(spur: Spur, a: Point, b: Point, c: Point) {
  spec (ab, bc, ca) = (side(a, b, spur.center), side(b, c, spur.center), side(c, a, spur.center))
  spec total = spur.crossing(a, b) + spur.crossing(b, c) + spur.crossing(c, a)
  claim if ab < 0 and bc < 0 and ca < 0 { total == 1 }
  claim if ab > 0 and bc > 0 and ca > 0 { total == -1 }
  claim if min(ab, min(bc, ca)) < 0 < max(ab, max(bc, ca)) { total == 0 }
}
