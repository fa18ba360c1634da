// The rules for an uncharted cliff, written out again in floats, with nothing of the code that makes
// one.
import ./cliff { Cliff }
import ./geometry { Point, side }

pub fn distance(a: Point, b: Point) -> F64 { F64((a.x - b.x).pow(2) + (a.y - b.y).pow(2)).sqrt() }

pub fn expect_fits_row(cliff: Cliff, thousand: Int) {
  (depth, nests) = (cliff.depth, cliff.nests.size)
  (spurs, anchors) = (cliff.spurs.size, cliff.anchors.size)
  expect match thousand {
    1 => 3000 <= depth <= 4000 and 3 <= nests <= 4 and spurs <= 2 and anchors == 0
    2 => 4000 <= depth <= 5000 and 4 <= nests <= 5 and 1 <= spurs <= 3 and anchors <= 3
    else => 5000 <= depth <= 6000 and 6 <= nests <= 7 and 2 <= spurs <= 5 and 1 <= anchors <= 4
  }
}

// Each red ring, and a circle round each spur, and round each anchor with its letter.
fn circles(cliff: Cliff) -> List<(Point, F64)> {
  cliff.nests.map(nest => (nest.at, F64(nest.alarm)))
    + cliff.anchors.map(anchor => (anchor, 170.0))
    + cliff.spurs.map(spur => (
      spur.center,
      spur.corners.map(corner => distance(corner, spur.center)).max() else panic("no corners"),
    ))
}

pub fn nests_out_of_line(cliff: Cliff) -> Int {
  cliff.nests.count(nest => (nest.at.x - cliff.stake.x).abs() > nest.alarm + 240)
}

pub fn expect_well_laid_out(cliff: Cliff) {
  all = circles(cliff)
  for i, (center, radius) in all {
    expect radius < F64(center.x) < 3000.0 - radius
    expect radius < F64(center.y) < F64(cliff.depth) - radius

    // For two anchors, this puts them more than two reaches apart.
    for (other, other_radius) in all[..i] { expect distance(center, other) > radius + other_radius }
  }

  // The proofs about the rope take a spur to be convex and clockwise, round its center.
  for spur in cliff.spurs {
    for i, corner in spur.corners {
      next = spur.corner_after(i)
      expect side(corner, next, spur.center) > 0
      expect spur.corners.count(other => side(corner, next, other) > 0) == spur.corners.size - 2
    }
  }

  expect nests_out_of_line(cliff) > 0
}
