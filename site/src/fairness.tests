// The rules for an uncharted cliff, written out again in floats, with nothing of the code that
// makes one.
import ./cliff { Cliff }
import ./climber { Controls }
import ./descent { Descent }
import ./geometry { Point, side }
import ./warden { Warden }

pub fn distance(a: Point, b: Point) -> F64 { F64((a.x - b.x).pow(2) + (a.y - b.y).pow(2)).sqrt() }

pub fn expect_fits_row(cliff: Cliff, thousand: Int) {
  (depth, nests) = (cliff.depth, cliff.nests.size)
  (spurs, anchors) = (cliff.spurs.size, cliff.anchors.size)
  expect match thousand {
    1 => 3000 <= depth <= 4000 and 3 <= nests <= 4 and spurs <= 2 and anchors == 0
    2 => 4000 <= depth <= 5000 and 4 <= nests <= 5 and 1 <= spurs <= 3 and anchors <= 3
    else => 5000 <= depth <= 6000 and 6 <= nests <= 7 and 2 <= spurs <= 5 and 1 <= anchors <= 4
  }
}

// Each red ring, and a circle round each spur, and round each anchor with its letter.
fn circles(cliff: Cliff) -> List<(Point, F64)> {
  cliff.nests.map(nest => (nest.at, F64(nest.alarm)))
    + cliff.anchors.map(anchor => (anchor, 170.0))
    + cliff.spurs.map(
      spur => (
        spur.center,
        spur.corners.map(corner => distance(corner, spur.center)).max() else panic("no corners"),
      )
    )
}

pub fn nests_out_of_line(cliff: Cliff) -> Int {
  cliff.nests.count(nest => (nest.at.x - cliff.stake.x).abs() > nest.alarm + 240)
}

pub fn expect_well_laid_out(cliff: Cliff) {
  all = circles(cliff)
  for i, (center, radius) in all {
    expect radius < F64(center.x) < 3000.0 - radius
    expect radius < F64(center.y) < F64(cliff.depth) - radius

    // For two anchors, this puts them more than two reaches apart.
    for (other, other_radius) in all[..i] { expect distance(center, other) > radius + other_radius }
  }

  expect_convex_spurs(cliff)
  expect nests_out_of_line(cliff) > 0
}

// The proofs about the rope take a spur to be convex and clockwise, round its center.
pub fn expect_convex_spurs(cliff: Cliff) {
  for spur in cliff.spurs {
    for i, corner in spur.corners {
      next = spur.corner_after(i)
      expect side(corner, next, spur.center) > 0
      expect spur.corners.count(other => side(corner, next, other) > 0) == spur.corners.size - 2
    }
  }
}

// A flick leans away from a corner that the rope lies exactly against. It couldn't from two at
// once, on opposite sides of the rope.
pub fn expect_no_pinch(cliff: Cliff) {
  for anchor in cliff.anchors {
    corners = cliff.spurs.flat_map(spur => spur.corners.map(corner => (spur, corner)))
    for (spur, corner) in corners {
      if not spur.corners.all(other => side(anchor, corner, other) >= 0) { continue }
      for (other_spur, other_corner) in corners {
        if side(anchor, corner, other_corner) != 0 { continue }
        expect other_spur.corners.any(other => side(anchor, corner, other) > 0)
      }
    }
  }
}

// How near a straight rope comes to a place on the face, when its end is `out` from the face.
fn nearest(from: Point, to: Point, out: F64, place: Point) -> F64 {
  (x, y) = (F64(to.x - from.x), F64(to.y - from.y))
  (across, down) = (F64(place.x - from.x), F64(place.y - from.y))
  share = ((across * x + down * y) / max(x * x + y * y + out * out, 1.0)).clamp(0.0, 1.0)
  ((x * share - across).powi(2) + (y * share - down).powi(2) + (out * share).powi(2)).sqrt()
}

// What was seen of the warden's descent. The margins are the least that there was beyond an alarm
// distance, for the real rope and for one that ran straight from the stake.
pub data Watched {
  descent: Descent,
  margin: F64 = 1e9,
  straight_margin: F64 = 1e9,
  side_of_first_spur: Text? = none,
  clipped: List<Text> = [],
}

pub fn watch_warden(cliff: Cliff) -> Watched {
  var seen = Watched { descent: Descent(cliff) }, warden = Warden()
  while not seen.descent.is_over() {
    controls = warden.decide(seen.descent)

    // The game's clock would wait for the first move.
    expect seen.descent.ticks > 0 or controls != Controls {}
    expect seen.descent.ticks < 120 * 120
    seen.descent.advance(controls)
    (path, out) = (seen.descent.rope.path(), seen.descent.climber.out)
    for nest in cliff.nests {
      for i in 1..path.size {
        gap = nearest(path[i - 1], path[i], if i == path.size - 1 { out } else { 0.0 }, nest.at)
        seen.margin = min(seen.margin, gap - F64(nest.alarm))
      }

      gap = nearest(cliff.stake, seen.descent.rope.end, out, nest.at)
      seen.straight_margin = min(seen.straight_margin, gap - F64(nest.alarm))
    }

    for bend in seen.descent.rope.bends {
      if bend.hold is :anchor(i) and not seen.clipped.has("ABCD"[i..=i]) {
        seen.clipped.push("ABCD"[i..=i])
      }

      if bend.hold is :spur(i, _) and seen.side_of_first_spur is none {
        center = cliff.spurs[i].center
        level = seen.descent.trail.first_where(point => point.y >= center.y) else panic("above it")
        seen.side_of_first_spur = if level.x < center.x { "left" } else { "right" }
      }
    }
  }

  seen
}
