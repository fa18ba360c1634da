// Why each of the two tests in `Spur.is_cleared` keeps a line out of the rock. None of this runs.
import ./geometry { Point, Share, side }
import ./spur { Spur }

pub proof fn edge_keeps_out(spur: Spur, edge: Size, from: Point, to: Point, share: Share) {
  require edge < spur.corners.size
  require spur.depth_behind(edge, from) <= 0 and spur.depth_behind(edge, to) <= 0
  claim not spur.is_entered_at(from, to, share)
}

// Seen from a point inside the rock, each corner is further round than the one before. They can't
// come back to the first while they all stay on one side of a line through that point.
pub proof fn line_keeps_out(spur: Spur, from: Point, to: Point, share: Share, sign: Int) {
  require from != to and (sign == 1 or sign == -1)
  require every corner in spur.corners { side(from, to, corner) * sign >= 0 }
  claim not spur.is_entered_at(from, to, share)

  if spur.is_entered_at(from, to, share) {
    rays = spur.corners.map(corner => ray_to(corner, from, to, share, sign))
    prove every edge in 0..rays.size {
      turns(rays[edge], rays[if edge + 1 == rays.size { 0 } else { edge + 1 }])
    } by {
      edge_turns(spur.corners[edge], spur.corner_after(edge), from, to, share, sign)
    }

    keeps_turning(rays, rays.size - 1)
  }
}

// A direction, measured along a line and away from it.
spec data Ray { along: Int, away: Int }

spec fn turns(a: Ray, b: Ray) -> Bool { a.along * b.away > a.away * b.along }

// The direction of a corner from the line's start, in units that depend on the line's length.
spec fn from_start(corner: Point, from: Point, to: Point) -> Ray {
  along = (to.x - from.x) * (corner.x - from.x) + (to.y - from.y) * (corner.y - from.y)
  Ray { along, away: side(from, to, corner) }
}

// The same, from a point further along the line, and facing either way.
spec fn shifted(ray: Ray, length: Int, share: Share, sign: Int) -> Ray {
  Ray { along: (ray.along * share.whole - length * share.part) * sign, away: ray.away * sign }
}

spec fn ray_to(corner: Point, from: Point, to: Point, share: Share, sign: Int) -> Ray {
  shifted(from_start(corner, from, to), from_start(to, from, to).along, share, sign)
}

proof fn edge_turns(a: Point, b: Point, from: Point, to: Point, share: Share, sign: Int) {
  require from != to and (sign == 1 or sign == -1)
  require side(a, b, from) * (share.whole - share.part) + side(a, b, to) * share.part > 0
  claim turns(ray_to(a, from, to, share, sign), ray_to(b, from, to, share, sign))

  (first, second) = (from_start(a, from, to), from_start(b, from, to))
  length = from_start(to, from, to).along
  shifted_rays_turn(first, second, length, side(a, b, from), side(a, b, to), share, sign)
}

proof fn shifted_rays_turn(
  a: Ray,
  b: Ray,
  length: Int,
  start: Int,
  end: Int,
  share: Share,
  sign: Int,
) {
  require length > 0 and (sign == 1 or sign == -1)
  require a.along * b.away - a.away * b.along == length * start and end == start + a.away - b.away
  require start * (share.whole - share.part) + end * share.part > 0
  claim turns(shifted(a, length, share, sign), shifted(b, length, share, sign))
}

proof fn keeps_turning(rays: [Ray], last: Int) {
  require 1 <= last < rays.size
  require every ray in rays { ray.away >= 0 }
  require every i in 0..rays.size - 1 { turns(rays[i], rays[i + 1]) }
  require turns(rays[rays.size - 1], rays[0])
  claim turns(rays[0], rays[last])

  if last > 1 { keeps_turning(rays, last - 1) }
}
