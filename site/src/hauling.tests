// Hauling in, which no claim says anything about.
import math { tau }
import random { Rng }
import ./cliff { Cliff, crag }
import ./climber { Controls, after, hanging }
import ./coast { cliffs }
import ./descent { Descent, with_rope }
import ./explorer { cliff_numbered }
import ./geometry { is_within }
import ./helpers { at, cliff_known_as, descend_to, play, wall }
import ./nest { ticks_per_second }
import ./survey
import ./vector { Vector }
import ./wild { astray }
import ./wrapping { Bend }

test "hauling in raises the climber, and stops short of the stake" {
  expect after(hanging(0.0), Controls { feed: -1 }, 2).at.y.is_near(575.0, 10.0)
  expect after(hanging(0.0), Controls { feed: -1 }, 9).at.y.is_near(95.0, 15.0)
}

test "hauling in stops about a meter from the latest clip" {
  var descent = Descent(cliffs[2])
  anchor = descent.cliff.anchors[0]
  descend_to(edit descent, anchor.y)
  descent.advance(Controls { clip: true })
  descend_to(edit descent, 2100)
  play(edit descent, Controls { feed: -1 }, 5s)
  expect 80.0 <= (descent.climber.at - Vector.of(anchor)).length() <= 110.0
  expect descent.rope.pivot().hold == :anchor(0) and descent.climber.velocity.length() < 1.0
}

test "hauling in takes the climber back up past a spur that the rope is caught on" {
  var descent = Descent(cliffs[1])
  descend_to(edit descent, 1200)
  while descent.rope.end.x < 1700 { descent.advance(Controls { run: 1 }) }
  while descent.rope.end.y < 2000 { descent.advance(Controls { run: 1, feed: 1 }) }
  play(edit descent, Controls { run: -1 }, 2s)
  play(edit descent, Controls {}, 2s)
  expect descent.rope.pivot().hold is :spur(0, _)

  play(edit descent, Controls { feed: -1 }, 15s)
  expect descent.rope.pivot().hold == :stake and descent.rope.end.y <= 110
}

fn expect_hauled_to(descent: Descent, fixing: Bend) {
  expect descent.rope.pivot() == fixing and is_within(descent.rope.end, 0, fixing.at, 111)
  expect not is_within(descent.rope.end, 0, fixing.at, 79)
}

test "on 2984, hauling in takes the climber round the Mallet" {
  var descent = Descent(cliff_numbered(2984))
  play(edit descent, Controls { feed: 1 }, 2s)
  play(edit descent, Controls { run: 1 }, 2s)
  play(edit descent, Controls { run: 1, feed: 1 }, 4s)
  play(edit descent, Controls {}, 2s)
  expect survey.name_of(descent.rope, descent.rope.pivot().hold) == "the Mallet"
  play(edit descent, Controls { feed: -1 }, 20s)
  expect_hauled_to(descent, descent.rope.bends[0])
}

test "on 2005, hauling in takes the climber round the Tusk, after a rest beside it" {
  var descent = Descent(cliff_numbered(2005))
  play(edit descent, Controls { feed: 1 }, 2500ms)
  play(edit descent, Controls { run: 1 }, 3s)
  play(edit descent, Controls { run: 1, feed: 1 }, 4500ms)
  play(edit descent, Controls {}, 2s)
  play(edit descent, Controls { feed: -1 }, 2750ms)
  play(edit descent, Controls {}, 1s)
  expect survey.name_of(descent.rope, descent.rope.pivot().hold) == "the Tusk"
  play(edit descent, Controls { feed: -1 }, 20s)
  expect_hauled_to(descent, descent.rope.bends[0])
}

// The claims would let the climber be stuck anywhere.
test "from anywhere, hauling in ends about a meter from the latest clip, or else from the stake" {
  set_time_limit(120s)
  var descent = astray(cliff_known_as(each(1, 2, 3, 4, 1004, 2417, 3999)), each(0..30))
  fixing = descent.rope.bends.last_where(bend => bend.hold is not :spur(..)) else panic("no stake")
  play(edit descent, Controls { feed: -1 }, 40s)
  expect_hauled_to(descent, fixing)
}

// The climber has gone round a spur of any shape, either way, by up to a turn and a half. On the
// way they may have clipped an anchor, on any side of it.
fn led_round_a_spur(edit rng: Rng) -> Descent {
  center = at(rng.between(900, 2100), rng.between(900, 1500))
  spur = crag("", center.x, center.y, F64(rng.between(130, 220)), F64(rng.between(130, 220)))
  (turn, radius) = (if rng.chance(0.5) { tau } else { -tau }, F64(rng.between(400, 700)))
  way = List.filled_by(rng.between(1, 54), step => {
    angle = turn * F64(step) / 36.0
    (Vector.of(center) + Vector { x: angle.sin(), y: -angle.cos() } * radius).rounded()
  })

  (clip_step, is_clipped) = (rng.below(way.size), rng.chance(0.5))
  start = Descent(Cliff { ..wall, nests: [], spurs: [spur], anchors: [way[clip_step]] })
  var rope = copy start.rope
  for step, point in way {
    expect rope.move_to(point)
    if is_clipped and step == clip_step { expect rope.clip(0, point) }
  }

  with_rope(start, rope)
}

// How much rope there is between the climber and the latest clip, or else the stake.
fn rope_out(descent: Descent) -> F64 {
  var length = 0.0, below = descent.climber.at
  for bend in reverse descent.rope.bends {
    length += (below - Vector.of(bend.at)).length()
    below = Vector.of(bend.at)
    if bend.hold is not :spur(..) { break }
  }

  length
}

test "round any spur, and after any rests, hauling in never stalls until a meter is left" {
  set_time_limit(120s)

  // With the seed 10,429, the haul slows to a crawl without quite stopping.
  var rng = random.new(each(0, 10_000) + each(0..430)), descent = led_round_a_spur(edit rng)
  while rope_out(descent) > 110.0 {
    var steady = copy descent, ticks = 0
    while rope_out(steady) > max(rope_out(descent) - 100.0, 110.0) {
      steady.advance(Controls { feed: -1 })

      // Someone who has dropped past their anchor has to be brought to a stop first.
      if steady.climber.velocity.y < 300.0 { ticks += 1 }
      expect ticks <= 3 * ticks_per_second and not steady.is_over()
    }

    for _ in 0..rng.between(10, 200) { descent.advance(Controls { feed: -1 }) }
    if rng.chance(0.5) { play(edit descent, Controls {}, 1s) }
  }

  play(edit descent, Controls { feed: -1 }, 5s)
  expect descent.rope.pivot().hold is not :spur(..) and 80.0 <= rope_out(descent) <= 110.0
}
