import ./helpers { at, block, descend_to, play, wall }
import ./nest { Alarm, Nest }
import ./spur { Spur }

// Only this file can put a descent together from its parts, so it does that for the others.
pub fn with_rope(descent: Descent, rope: Rope) -> Descent {
  Descent { ..descent, rope, climber: Climber { at: Vector.of(rope.end) } }
}

pub fn with_nests(descent: Descent, nests: List<Nest>) -> Descent {
  Descent { ..descent, cliff: Cliff { ..descent.cliff, nests }, watches: nests.map(Watch.new) }
}

test "walking past a nest doesn't count it, but stopping does" {
  var hurried = Descent(wall), patient = Descent(wall)
  descend_to(edit hurried, 3000)
  expect hurried.is_over() and hurried.counted() == 0 and hurried.sweep.square_meters() == 0

  descend_to(edit patient, 800)
  play(edit patient, Controls {}, 1s)
  expect patient.counted() == 1 and patient.flushed() == 0
}

test "running sideways far below a nest drags the rope across it" {
  var descent = Descent(wall)
  descend_to(edit descent, 2400)
  play(edit descent, Controls { run: 1 }, 4s)
  expect descent.watches[0].flush?.culprit == :rope
}

test "a clip or a spur below the nest keeps the same run off it" {
  is_clipped = each(true, false)
  spurs: List<Spur> = if is_clipped { [] } else { [block("", 1680, 1200)] }
  var descent = Descent(Cliff { ..wall, spurs })
  descend_to(edit descent, 1200)
  descent.advance(Controls { clip: is_clipped })
  descend_to(edit descent, 2400)
  play(edit descent, Controls { run: 1 }, 4s)
  expect descent.rope.end.x > 2200 and descent.flushed() == 0
}

test "after a clip, the swing sweeps a sector below the anchor, and nothing more above it" {
  var descent = Descent(wall)
  descend_to(edit descent, 1200)
  descent.advance(Controls { clip: true })
  descend_to(edit descent, 2400)
  (start, before) = (Vector.of(descent.rope.end) - Vector.of(at(1450, 1200)), copy descent.sweep)
  play(edit descent, Controls { run: 1 }, 2s)
  end = Vector.of(descent.rope.end) - Vector.of(at(1450, 1200))

  sector = (end.x.atan2(end.y) - start.x.atan2(start.y)) * end.dot(end) / 2.0 / 10_000.0
  added = descent.sweep.square_meters() - before.square_meters()
  expect sector > 20.0 and F64(added).is_near(sector, 1.5)
  expect descent.sweep.strips[..120] == before.strips[..120]
}

test "an anchor is offered only within reach, and a second press unclips it" {
  var descent = Descent(wall)
  descent.advance(Controls { clip: true })
  expect descent.offer() is none and descent.rope.bends.size == 1
  descend_to(edit descent, 1200)
  expect descent.offer() == :clip(0)
  descent.advance(Controls { clip: true })
  expect descent.offer() == :unclip(0) and descent.rope.pivot().at == at(1450, 1200)
  descent.advance(Controls { clip: true })
  expect descent.rope.pivot().hold == :stake
}

test "a climber who clips from above an anchor settles just below it" {
  var descent = Descent(wall)
  descend_to(edit descent, 1050)
  descent.advance(Controls { clip: true })
  play(edit descent, Controls {}, 4s)
  expect 1230 < descent.rope.end.y < 1360 and descent.climber.velocity.length() < 1.0
}

test "after clipping an anchor from one side, the climber goes on nearly straight down" {
  var descent = Descent(wall)
  descend_to(edit descent, 1200)
  descent.advance(Controls { clip: true })
  descend_to(edit descent, 2400)
  expect (descent.rope.end.x - 1450).abs() < 100
}

// Bounds straight down over a nest until its bird flushes. This gives the culprit, and the climber
// on the tick before and on that tick.
fn bound_over(alarm: Alarm) -> (nest.Culprit?, Climber, Climber) {
  hurdle = Nest { name: "Hurdle", at: at(1500, 650), alarm, brood: :eggs(3) }
  var descent = Descent(Cliff { ..wall, nests: [hurdle] }), before = descent.climber
  while descent.flushed() == 0 and not descent.is_over() {
    before = descent.climber
    descent.advance(Controls { feed: 1, kick: descent.ticks == 0 })
  }

  (descent.watches[0].flush?.culprit, before, descent.climber)
}

fn body_distance(body: Climber) -> F64 { (650.0 - body.at.y).hypot(body.out) }
fn rope_distance(body: Climber) -> F64 { 650.0 * body.out / body.at.y.hypot(body.out) }

// In these two, a centimeter is allowed for rounding.
test "a kick of three and a half meters doesn't clear an alarm distance of four" {
  (culprit, before, after) = bound_over(400)
  expect culprit == :climber and after.out > 300.0
  expect body_distance(before) > 399.0 and body_distance(after) < 401.0
}

test "a kick clears a small alarm distance, until the rope comes back down on the nest" {
  (culprit, before, after) = bound_over(100)
  expect culprit == :rope and after.at.y > 800.0
  expect rope_distance(before) > 99.0 and rope_distance(after) < 101.0
}

test "a climber who's flung right through a spur is stopped short, with the rope" {
  var descent = Descent(Cliff { ..wall, spurs: [block("", 1500, 500)] })
  descent.climber.velocity = Vector { y: 72_000.0 }
  descent.advance(Controls {})
  expect descent.rope.end == at(1500, 200)
  expect descent.climber == Climber { at: Vector.of(at(1500, 200)) }
}

test "an anchor can be reached from 1.7 m, counting height off the face" {
  (across, down, out, is_offered) = each(
    (170, 0, 0.0, true),
    (171, 0, 0.0, false),
    (0, -170, 0.0, true),
    (0, -171, 0.0, false),
    (0, 150, 80.0, true),
    (0, 150, 81.0, false),
    (0, 0, 170.0, true),
    (0, 0, 171.0, false),
  )

  var descent = Descent(Cliff { ..wall, anchors: [at(1500 + across, 200 + down)] })
  descent.climber.out = out
  expect (descent.offer() == :clip(0)) == is_offered
  descent.advance(Controls { clip: true })
  expect descent.rope.is_clipped_to(0) == is_offered
}

pub fn is_swept(descent: Descent, x: Int, y: Int) -> Bool {
  descent.sweep.strips[y / 10].stretches.any(stretch => stretch.has(x))
}

test "a swing in the air sweeps the face below it" {
  var descent = Descent(wall)
  descend_to(edit descent, 2400)
  descent.advance(Controls { kick: true })
  play(edit descent, Controls { run: -1 }, 1s)
  expect descent.climber.is_airborne() and descent.rope.end.x < 1440
  expect is_swept(descent, 1460, 2000) and not is_swept(descent, 1430, 2000)
}

test "reaching over to clip sweeps the triangle between the rope and the anchor" {
  var descent = Descent(Cliff { ..wall, anchors: [at(1340, 1200)] })
  descend_to(edit descent, 1200)
  descent.advance(Controls { clip: true })

  // Halfway down to the anchor, the rope has moved half of those 160 cm.
  expect descent.sweep.strips[60].stretches == [sweep.Stretch { left: 1420, right: 1500 }]

  // The rope was 12.2 m long, which makes 9.8 m².
  expect descent.sweep.square_meters() == 10
}

test "a swing that catches on a spur leaves no gap in the swept area" {
  var descent = Descent(Cliff { ..wall, spurs: [block("", 1680, 1200)] })
  descend_to(edit descent, 2400)
  play(edit descent, Controls { run: 1 }, 2s)
  expect descent.rope.pivot().at == at(1580, 1300)
  for strip in descent.sweep.strips[5..200] {
    expect strip.stretches.size == 1 and strip.stretches[0].left == 1500
  }

  expect is_swept(descent, 1570, 1250) and not is_swept(descent, 1580, 1250)
}
