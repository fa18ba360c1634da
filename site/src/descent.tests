import random { Rng }
import ./coast { cliffs }
import ./explorer { cliff_numbered }
import ./helpers { at, block, clips_of, descend_to, is_taut, play, wall }
import ./nest { Alarm, Nest, ticks_per_second }
import ./spur { Spur }
import ./survey
import ./warden { Warden }
import ./wild { Wild }

// Only this file can put a descent together from its parts, so it does that for the others.
pub fn with_rope(descent: Descent, rope: Rope) -> Descent {
  Descent { ..descent, rope, climber: Climber { at: Vector.of(rope.end) } }
}

test "walking past a nest doesn't count it, but stopping does" {
  var hurried = Descent(wall), patient = Descent(wall)
  descend_to(edit hurried, 3000)
  expect hurried.is_over() and hurried.counted() == 0 and hurried.sweep.square_meters() == 0

  descend_to(edit patient, 800)
  play(edit patient, Controls {}, 1s)
  expect patient.counted() == 1 and patient.flushed() == 0
}

test "running sideways far below a nest drags the rope across it" {
  var descent = Descent(wall)
  descend_to(edit descent, 2400)
  play(edit descent, Controls { run: 1 }, 4s)
  expect descent.watches[0].flush?.culprit == :rope
}

test "a clip or a spur below the nest keeps the same run off it" {
  is_clipped = each(true, false)
  spurs: List<Spur> = if is_clipped { [] } else { [block("", 1680, 1200)] }
  var descent = Descent(Cliff { ..wall, spurs })
  descend_to(edit descent, 1200)
  descent.advance(Controls { clip: is_clipped })
  descend_to(edit descent, 2400)
  play(edit descent, Controls { run: 1 }, 4s)
  expect descent.rope.end.x > 2200 and descent.flushed() == 0
}

test "after a clip, the swing sweeps a sector below the anchor, and nothing more above it" {
  var descent = Descent(wall)
  descend_to(edit descent, 1200)
  descent.advance(Controls { clip: true })
  descend_to(edit descent, 2400)
  (start, before) = (Vector.of(descent.rope.end) - Vector.of(at(1450, 1200)), copy descent.sweep)
  play(edit descent, Controls { run: 1 }, 2s)
  end = Vector.of(descent.rope.end) - Vector.of(at(1450, 1200))

  sector = (end.x.atan2(end.y) - start.x.atan2(start.y)) * end.dot(end) / 2.0 / 10_000.0
  added = descent.sweep.square_meters() - before.square_meters()
  expect sector > 20.0 and F64(added).is_near(sector, 1.5)
  expect descent.sweep.strips[..120] == before.strips[..120]
}

test "an anchor is offered only within reach, and a second press unclips it" {
  var descent = Descent(wall)
  descent.advance(Controls { clip: true })
  expect descent.offer() is none and descent.rope.bends.size == 1
  descend_to(edit descent, 1200)
  expect descent.offer() == :clip(0)
  descent.advance(Controls { clip: true })
  expect descent.offer() == :unclip(0) and descent.rope.pivot().at == at(1450, 1200)
  descent.advance(Controls { clip: true })
  expect descent.rope.pivot().hold == :stake
}

test "a climber who clips from above an anchor settles just below it" {
  var descent = Descent(wall)
  descend_to(edit descent, 1050)
  descent.advance(Controls { clip: true })
  play(edit descent, Controls {}, 4s)
  expect 1230 < descent.rope.end.y < 1360 and descent.climber.velocity.length() < 1.0
}

test "after clipping an anchor from one side, the climber goes on nearly straight down" {
  var descent = Descent(wall)
  descend_to(edit descent, 1200)
  descent.advance(Controls { clip: true })
  descend_to(edit descent, 2400)
  expect (descent.rope.end.x - 1450).abs() < 100
}

// Bounds straight down over a nest until its bird flushes. This gives the culprit, and the climber
// on the tick before and on that tick.
fn bound_over(alarm: Alarm) -> (nest.Culprit?, Climber, Climber) {
  hurdle = Nest { name: "Hurdle", at: at(1500, 650), alarm, brood: :eggs(3) }
  var descent = Descent(Cliff { ..wall, nests: [hurdle] }), before = descent.climber
  while descent.flushed() == 0 and not descent.is_over() {
    before = descent.climber
    descent.advance(Controls { feed: 1, kick: descent.ticks == 0 })
  }

  (descent.watches[0].flush?.culprit, before, descent.climber)
}

fn body_distance(body: Climber) -> F64 { (650.0 - body.at.y).hypot(body.out) }
fn rope_distance(body: Climber) -> F64 { 650.0 * body.out / body.at.y.hypot(body.out) }

// In these two, a centimeter is allowed for rounding.
test "a kick of three and a half meters doesn't clear an alarm distance of four" {
  (culprit, before, after) = bound_over(400)
  expect culprit == :climber and after.out > 300.0
  expect body_distance(before) > 399.0 and body_distance(after) < 401.0
}

test "a kick clears a small alarm distance, until the rope comes back down on the nest" {
  (culprit, before, after) = bound_over(100)
  expect culprit == :rope and after.at.y > 800.0
  expect rope_distance(before) > 99.0 and rope_distance(after) < 101.0
}

test "a climber who's flung right through a spur is stopped short, with the rope" {
  var descent = Descent(Cliff { ..wall, spurs: [block("", 1500, 500)] })
  descent.climber.velocity = Vector { y: 72_000.0 }
  descent.advance(Controls {})
  expect descent.rope.end == at(1500, 200)
  expect descent.climber == Climber { at: Vector.of(at(1500, 200)) }
}

test "an anchor can be reached from 1.7 m, counting height off the face" {
  (across, down, out, is_offered) = each(
    (170, 0, 0.0, true),
    (171, 0, 0.0, false),
    (0, -170, 0.0, true),
    (0, -171, 0.0, false),
    (0, 150, 80.0, true),
    (0, 150, 81.0, false),
    (0, 0, 170.0, true),
    (0, 0, 171.0, false),
  )

  var descent = Descent(Cliff { ..wall, anchors: [at(1500 + across, 200 + down)] })
  descent.climber.out = out
  expect (descent.offer() == :clip(0)) == is_offered
  descent.advance(Controls { clip: true })
  expect descent.rope.is_clipped_to(0) == is_offered
}

fn is_swept(descent: Descent, x: Int, y: Int) -> Bool {
  descent.sweep.strips[y / 10].stretches.any(stretch => stretch.has(x))
}

test "a swing in the air sweeps the face below it" {
  var descent = Descent(wall)
  descend_to(edit descent, 2400)
  descent.advance(Controls { kick: true })
  play(edit descent, Controls { run: -1 }, 1s)
  expect descent.climber.is_airborne() and descent.rope.end.x < 1440
  expect is_swept(descent, 1460, 2000) and not is_swept(descent, 1430, 2000)
}

test "reaching over to clip sweeps the triangle between the rope and the anchor" {
  var descent = Descent(Cliff { ..wall, anchors: [at(1340, 1200)] })
  descend_to(edit descent, 1200)
  descent.advance(Controls { clip: true })

  // Halfway down to the anchor, the rope has moved half of those 160 cm.
  expect descent.sweep.strips[60].stretches == [sweep.Stretch { left: 1420, right: 1500 }]

  // The rope was 12.2 m long, which makes 9.8 m².
  expect descent.sweep.square_meters() == 10
}

test "a swing that catches on a spur leaves no gap in the swept area" {
  var descent = Descent(Cliff { ..wall, spurs: [block("", 1680, 1200)] })
  descend_to(edit descent, 2400)
  play(edit descent, Controls { run: 1 }, 2s)
  expect descent.rope.pivot().at == at(1580, 1300)
  for strip in descent.sweep.strips[5..200] {
    expect strip.stretches.size == 1 and strip.stretches[0].left == 1500
  }

  expect is_swept(descent, 1570, 1250) and not is_swept(descent, 1580, 1250)
}

// Goes down past each of a cliff's anchors, clipping it, and stops this far down.
fn clipped_on(cliff: Cliff, y: Int) -> Descent {
  var descent = Descent(cliff)
  for anchor in cliff.anchors {
    descend_to(edit descent, anchor.y)
    descent.advance(Controls { clip: true })
  }

  descend_to(edit descent, y)
  descent
}

const two_anchors = Cliff { ..wall, anchors: [at(1450, 1200), at(1500, 1800)] }

test "each flick undoes the latest clip, from out of reach, and leaves the climber in place" {
  var descent = clipped_on(two_anchors, 2600)
  end = descent.rope.end
  expect descent.offer() is none and descent.can_flick()
  descent.advance(Controls { flick: true })
  expect descent.rope.path() == [at(1500, 0), at(1450, 1200), end] and descent.can_flick()
  descent.advance(Controls { flick: true })
  expect descent.rope.path() == [at(1500, 0), end]
  expect_no_flick(descent)
}

fn expect_no_flick(descent: Descent) {
  var flicked = copy descent, left_alone = copy descent
  flicked.advance(Controls { flick: true })
  left_alone.advance(Controls {})
  expect not descent.can_flick() and flicked == left_alone
}

test "a flick does nothing at any tick of a kick, but can come with the kick or just after it" {
  var descent = clipped_on(two_anchors, 2600)
  descent.advance(Controls { kick: true, flick: true })
  expect descent.rope.pivot().hold == :anchor(0) and descent.climber.is_airborne()
  while descent.climber.is_airborne() {
    expect_no_flick(descent)
    descent.advance(Controls { flick: true })
  }

  expect descent.rope.pivot().hold == :anchor(0)
  descent.advance(Controls { flick: true })
  expect descent.rope.pivot().hold == :stake
}

test "C in the same tick overrules a flick, even with no anchor in reach" {
  var both = clipped_on(two_anchors, each(1900, 2600)), just_c = copy both
  for _ in 0..2 {
    both.advance(Controls { clip: true, flick: true })
    just_c.advance(Controls { clip: true })
    expect both == just_c
  }
}

test "a flick waits until the rope is off a spur that it caught on since the clip" {
  var descent = clipped_on(Cliff { ..wall, spurs: [block("the Ear", 1680, 1800)] }, 2600)
  play(edit descent, Controls { run: 1 }, 2s)
  expect descent.rope.pivot().hold is :spur(..)
  expect_no_flick(descent)

  while descent.rope.pivot().hold is :spur(..) { descent.advance(Controls { run: -1 }) }
  descent.advance(Controls { run: -1, flick: true })
  expect not descent.rope.is_clipped_to(0)
}

// Clips the wall's anchor, and runs out to the right far below it.
fn swung_out(cliff: Cliff) -> Descent {
  var descent = clipped_on(cliff, 2400)
  while descent.rope.end.x < 2300 { descent.advance(Controls { run: 1 }) }
  descent
}

test "the flicked rope catches on a spur that the clip had kept it from" {
  var descent = swung_out(Cliff { ..wall, spurs: [block("the Ear", 1750, 1000)] })
  descent.advance(Controls { flick: true })
  expect descent.rope.path() == [at(1500, 0), at(1650, 1100), descent.rope.end]
  expect is_taut(descent.rope) and descent.flushed() == 0
  expect survey.rope_story(descent.rope)
    == ["clipped to anchor A", "unclipped from anchor A", "caught on the Ear"]
}

test "the flicked rope comes off a spur that the clip had kept it on" {
  var descent =
    Descent(Cliff { ..wall, spurs: [block("the Ear", 1650, 600)], anchors: [at(1900, 1500)] })
  descend_to(edit descent, 1500)
  while descent.offer() is none { descent.advance(Controls { run: 1 }) }
  descent.advance(Controls { clip: true })
  descend_to(edit descent, 2800)
  while descent.rope.end.x > 1450 { descent.advance(Controls { run: -1 }) }
  descent.advance(Controls { flick: true })
  expect descent.rope.path() == [at(1500, 0), descent.rope.end]
  expect survey.rope_story(descent.rope)
    == ["caught on the Ear", "clipped to anchor A", "unclipped from anchor A", "came off the Ear"]
}

// At that nest's level, the flick takes the rope from 14.5 m across to about 19.5 m.
test "a flick sweeps all that the rope crosses, and flushes a bird there or where it comes to lie" {
  by_rope = some(nest.Culprit.rope)
  (x, culprit) = each((1250, none), (1700, by_rope), (1950, by_rope), (2080, by_rope), (2200, none))
  ledge = Nest { name: "Ledge", at: at(x, 1150), alarm: 150, brood: :eggs(3) }
  var descent = swung_out(Cliff { ..wall, nests: [ledge] })
  expect descent.flushed() == 0 and not is_swept(descent, 1700, 1150)
  descent.advance(Controls { flick: true })
  expect descent.watches[0].flush?.culprit == culprit
  expect is_swept(descent, 1700, 1150) and is_swept(descent, 1900, 1150)
  expect not is_swept(descent, 2000, 1150)
}

test "with a flick halfway through the look, Rust Streak is counted at the very same tick" {
  var left_alone = Descent(cliffs[2])
  descend_to(edit left_alone, 1620)
  left_alone.advance(Controls { clip: true })
  while left_alone.watches[2].look.size < nest.look_ticks / 2 {
    left_alone.advance(Controls { feed: if left_alone.rope.end.y < 2380 { 1 } else { 0 } })
  }

  var flicked = copy left_alone
  flicked.advance(Controls { flick: true })
  left_alone.advance(Controls {})
  play(edit flicked, Controls {}, 1s)
  play(edit left_alone, Controls {}, 1s)
  expect left_alone.rope.is_clipped_to(0) and not flicked.rope.is_clipped_to(0)
  expect flicked.watches[2].is_counted() and flicked.watches[2] == left_alone.watches[2]
}

// The same descent a tick later, with birds strewn over the whole face.
fn among_birds(descent: Descent, edit rng: Rng) -> Descent {
  nests = List.filled_by(300, _ => Nest {
    name: "",
    at: at(rng.below(3000), rng.below(descent.rope.end.y + 500)),
    alarm: rng.between(100, 200),
    brood: :eggs(3),
  })

  watches = nests.map(nest => Watch(nest))
  var crowded = Descent { ..descent, cliff: Cliff { ..descent.cliff, nests }, watches }
  crowded.advance(Controls {})
  crowded
}

// A flick in slow motion, as the rope's path at each moment. The bend that the clip made slides
// down the rope to the climber.
fn slow_flick(rope: Rope) -> List<List<Vector>> {
  (clip, above) = (rope.pivot().at, rope.bends[..rope.bends.size - 1])
  List.filled_by(41, moment => {
    share = F64(moment) / 40.0
    slid = Vector.of(clip) * (1.0 - share) + Vector.of(rope.end) * share
    plan = wrapping.plan(rope.spurs, above, clip, slid.rounded())
    bends = above[..above.size - plan.unwraps] + plan.wraps
    bends.map(bend => Vector.of(bend.at)) + [slid, Vector.of(rope.end)]
  })
}

// How far all of these paths stay beyond a nest's alarm distance.
fn margin(paths: [List<Vector>], nest: Nest) -> F64 {
  var least = 1e9
  for path in paths {
    for i in 1..path.size {
      (length, offset) = (path[i] - path[i - 1], Vector.of(nest.at) - path[i - 1])
      share = (offset.dot(length) / max(length.dot(length), 1.0)).clamp(0.0, 1.0)
      least = min(least, (offset - length * share).length())
    }
  }

  least - F64(nest.alarm)
}

// Flicks with these other controls, and counts the red rings that the rope went right over.
fn expect_fair_flick(before: Descent, controls: Controls) -> Int {
  var flicked = copy before, jumped = 0
  flicked.advance(Controls { ..controls, flick: true })
  (paths, last_path) = (slow_flick(before.rope), flicked.rope.path().map(Vector.of))
  for i, watch in flicked.watches {
    if before.watches[i].flush is not none { continue }
    if margin(paths, watch.nest) <= 0.0 {
      expect watch.flush == nest.Flush { tick: flicked.ticks, culprit: :rope }
      if margin([last_path], watch.nest) > 0.0 { jumped += 1 }
    } else if margin([last_path], watch.nest) > 0.0 {
      expect watch.flush is none
    }
  }

  jumped
}

test "in wild play, a flick flushes just the birds that the rope comes too near on its way across" {
  set_time_limit(120s)
  cliff = each(cliffs[2], cliffs[4], cliff_numbered(2166), cliff_numbered(3000))
  var rng = random.new(1), jumped = 0
  for _ in 0..4 {
    var descent = Descent(cliff), warden = Warden()
    var wild = Wild {
      feeds: [0, 1],
      kick_chance: 0.0,
      change_chance: 0.005,
      held: Controls { feed: 1 },
    }

    while descent.rope.end.y < cliff.depth - 50 and descent.ticks < 40 * ticks_per_second {
      controls = wild.decide(edit rng)
      descent.advance(if clips_of(descent) > 0 { controls } else { warden.decide(descent) })
      if descent.ticks % 60 != 0 or not descent.can_flick() { continue }

      crowded = among_birds(descent, edit rng)
      if crowded.can_flick() {
        jumped += expect_fair_flick(crowded, Controls { ..controls, kick: rng.chance(0.3) })
      }
    }
  }

  expect jumped > 0
}
