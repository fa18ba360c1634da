// A slow model of the rope's way across in a flick, with nothing of flick.stet, which it checks.
import ./nest { Nest }
import ./rope { Rope }
import ./vector { Vector }
import ./wrapping

// A flick in slow motion, as the rope's path at each moment. The bend that the clip made slides
// down the rope to the climber.
pub fn paths_of(rope: Rope) -> List<List<Vector>> {
  (clip, above) = (rope.pivot().at, rope.bends[..rope.bends.size - 1])
  List.filled_by(41, moment => {
    share = F64(moment) / 40.0
    slid = Vector.of(clip) * (1.0 - share) + Vector.of(rope.end) * share
    plan = wrapping.plan(rope.spurs, above, clip, slid.rounded())
    bends = above[..above.size - plan.unwraps] + plan.wraps
    bends.map(bend => Vector.of(bend.at)) + [slid, Vector.of(rope.end)]
  })
}

// How far all of these paths stay beyond a nest's alarm distance.
pub fn margin(paths: [List<Vector>], nest: Nest) -> F64 {
  var least = 1e9
  for path in paths {
    for i in 1..path.size {
      (length, offset) = (path[i] - path[i - 1], Vector.of(nest.at) - path[i - 1])
      share = (offset.dot(length) / max(length.dot(length), 1.0)).clamp(0.0, 1.0)
      least = min(least, (offset - length * share).length())
    }
  }

  least - F64(nest.alarm)
}
