import fnv
import random
import ./climber { Controls }
import ./descent { Descent, reach }
import ./explorer { cliff_numbered }
import ./fairness { expect_no_pinch }
import ./geometry { is_within, side }
import ./helpers { is_taut, wardens_descent }
import ./nest { ticks_per_second }
import ./news
import ./survey
import ./warden { Warden }
import ./wrapping { Bend }

test "every cliff can be surveyed in full, within par, without flushing a bird" {
  cliff = cliffs[each(0..cliffs.size)]
  descent = wardens_descent(cliff)
  expect descent.is_over()
  expect (descent.counted(), descent.flushed()) == (cliff.nests.size, 0)
  expect survey.stars(descent) == 3
}

test "on a cliff with anchors, the warden's way flushes a bird if the clips are left out" {
  for cliff in cliffs.filter(cliff => cliff.anchors.size > 0) {
    careless = Cliff { ..cliff, route: cliff.route.filter(leg => leg != :clip) }
    expect wardens_descent(careless).flushed() > 0
  }
}

test "every spur is convex and clockwise, round its center" {
  for spur in cliffs.flat_map(cliff => cliff.spurs) {
    for i, corner in spur.corners {
      next = spur.corner_after(i)
      expect side(corner, next, spur.center) > 0
      expect spur.corners.count(other => side(corner, next, other) > 0) == spur.corners.size - 2
    }
  }
}

// Only the first anchor within reach is offered, so it would hide a second.
test "no two anchors are within reach at once" {
  for cliff in cliffs {
    for anchor in cliff.anchors {
      expect cliff.anchors.count(other => is_within(anchor, 0, other, 2 * reach)) == 1
    }
  }
}

test "no rope from an anchor can be pinched between two spurs" {
  for cliff in cliffs { expect_no_pinch(cliff) }
}

// One of the five by its place in the list, or an uncharted cliff by its number.
fn cliff_known_as(id: Int) -> Cliff {
  if id < cliffs.size { cliffs[id] } else { cliff_numbered(id) }
}

// The rope's own checks would stop the climber dead if the wrapping or the physics slipped.
test "in wild play, the rope never refuses a step, and the climber stays on the cliff" {
  cliff = cliff_known_as(each(0, 1, 2, 3, 4, 1004, 2417, 3000, 3999))
  var rng = random.new(each(0..6)), descent = Descent(cliff), controls = Controls {}
  for _ in 0..90 * ticks_per_second {
    if descent.is_over() { break }
    if rng.chance(0.01) {
      feed = if rng.chance(0.4) { 1 } else { rng.between(-1, 1) }
      controls = Controls { run: rng.between(-1, 1), feed, kick: rng.chance(0.3) }
    }

    if descent.offer() is not none and rng.chance(0.02) { descent.advance(Controls { clip: true }) }
    var unchecked = copy descent.climber
    unchecked.step(controls, descent.rope.pivot(), cliff.spurs)
    descent.advance(controls)
    expect descent.rope.end == unchecked.at.rounded()
    expect 0 < descent.rope.end.x < 3000 and descent.rope.end.y > 0
    expect descent.climber.velocity.length() < 2500.0
  }
}

// Wild play from the top seldom meets an anchor, so this starts where the warden clips one. The
// claims would let the rope refuse every clip.
test "in wild play round an anchor, whatever is offered works, and the rope stays taut" {
  cliff = cliff_known_as(each(2, 3, 4, 2000, 3000, 3999))
  var rng = random.new(each(0..6)), descent = Descent(cliff), warden = Warden()
  var clips_to_go = 1 + rng.below(cliff.route.count(leg => leg == :clip))
  while clips_to_go > 0 {
    controls = warden.decide(descent)
    if controls.clip { clips_to_go -= 1 }
    descent.advance(controls)
  }

  var controls = Controls {}, presses = 0
  for _ in 0..40 * ticks_per_second {
    if descent.is_over() { break }
    if rng.chance(0.02) {
      controls = Controls {
        run: rng.between(-1, 1),
        feed: rng.between(-1, 1),
        kick: rng.chance(0.2),
      }
    }

    offer = if rng.chance(0.05) { descent.offer() } else { none }
    var unchecked = copy descent.climber
    unchecked.step(controls, descent.rope.pivot(), cliff.spurs)
    descent.advance(Controls { ..controls, clip: offer is not none })
    match offer {
      some(:clip(anchor)) => expect descent.rope.is_clipped_to(anchor)
      some(:unclip(anchor)) => expect not descent.rope.is_clipped_to(anchor)
      none => expect descent.rope.end == unchecked.at.rounded()
    }

    if offer is not none { presses += 1 }
    expect is_taut(descent.rope)
  }

  expect presses > 0
}

// Follows the warden for a while, clips and all, and then plays wildly, stopping short of the boat.
fn astray(cliff: Cliff, seed: Int) -> Descent {
  var rng = random.new(seed), descent = Descent(cliff), warden = Warden(), controls = Controls {}
  guided = rng.below(15 * ticks_per_second)
  for tick in 0..guided + 15 * ticks_per_second {
    if descent.rope.end.y > cliff.depth - 600 { break }
    if rng.chance(0.01) {
      feed = if rng.chance(0.5) { 1 } else { rng.between(-1, 1) }
      controls = Controls { run: rng.between(-1, 1), feed, kick: rng.chance(0.2) }
    }

    descent.advance(if tick < guided { warden.decide(descent) } else { controls })
  }

  descent
}

// The claims would let the climber be stuck anywhere.
test "from anywhere, hauling in ends about a meter from the latest clip, or else from the stake" {
  set_time_limit(120s)
  var descent = astray(cliff_known_as(each(1, 2, 3, 4, 1004, 2417, 3999)), each(0..30))
  fixing = descent.rope.bends.last_where(bend => bend.hold is not :spur(..)) else panic("no stake")
  for _ in 0..40 * ticks_per_second { descent.advance(Controls { feed: -1 }) }
  expect_hauled_to(descent, fixing)
}

// Running is for getting off the top of a spur.
test "from anywhere, paying out and running from side to side leads to the boat" {
  set_time_limit(120s)
  var descent = astray(cliff_known_as(each(1, 2, 3, 4, 1004, 2417, 3999)), each(0..30))
  for turn in 0..20 {
    controls = Controls { feed: 1, run: if turn % 2 == 0 { 1 } else { -1 } }
    for _ in 0..2 * ticks_per_second { descent.advance(controls) }
  }

  expect descent.is_over()
}

// The warden and a wild player take turns, a second at a time. The player presses C whether or not
// there's an anchor in reach.
fn shared_descent(cliff: Cliff, seed: Int) -> Descent {
  var rng = random.new(seed), descent = Descent(cliff), warden = Warden()
  for second in 0..40 {
    (run, feed, kick) = (rng.below(3) - 1, rng.below(3) - 1, rng.below(5) == 0)
    for _ in 0..ticks_per_second {
      wild = Controls { run, feed, kick, clip: rng.below(40) == 0 }
      descent.advance(if second % 3 == 2 { wild } else { warden.decide(descent) })
    }
  }

  descent
}

// The fingerprint was taken before there were flicks.
test "a descent with no flick goes exactly as it always has" {
  set_time_limit(120s)
  var fingerprint = fnv.hash_32(""), stories = List<Text>()
  for id in [0, 1, 2, 3, 4, 2000, 2417, 3000, 3999] {
    for seed in 0..4 {
      descent = shared_descent(cliff_known_as(id), seed)
      story = survey.rope_story(descent.rope)
      var text = "{descent.ticks} {descent.sweep.square_meters()} {story.join(", ")}"
      for point in descent.trail + descent.rope.path() { text.add(" {point.x},{point.y}") }
      for watch in descent.watches {
        text.add(" {survey.finding(watch)} {survey.disturbance(watch) else "Calm"}")
      }

      fingerprint = fnv.hash_32(text, earlier: fingerprint)
      stories.append(story)
    }
  }

  for words in ["caught on", "came off", "clipped to", "unclipped from"] {
    expect stories.any(part => part.starts_with(words))
  }

  expect fingerprint == 770_606_216
}

// The claims would let the rope refuse every flick, and say nothing about slack.
test "in wild play, a flick works just when it's ready, and leaves the rope taut" {
  set_time_limit(120s)
  cliff = cliff_known_as(each(2, 3, 4, 2000, 3000, 3999))
  var rng = random.new(each(0..3)), descent = Descent(cliff), warden = Warden()
  var wild = Controls {}, flicks = 0
  while not descent.is_over() and descent.ticks < 40 * ticks_per_second {
    if rng.chance(0.01) {
      wild = Controls { run: rng.between(-1, 1), feed: rng.between(0, 1), kick: rng.chance(0.2) }
    }

    is_clipped = clips_of(descent) > 0
    descent.advance(
      if is_clipped {
        Controls { ..wild, clip: descent.offer() is some(:clip(_)) }
      } else {
        warden.decide(descent)
      }
    )
    if descent.is_over() or descent.ticks % 10 != 0 { continue }

    var flicked = copy descent
    flicked.advance(Controls { flick: true })
    expect clips_of(descent) - clips_of(flicked) == (if descent.can_flick() { 1 } else { 0 })
    expect is_taut(flicked.rope) and is_within(flicked.rope.end, 0, descent.rope.end, 15)
    if descent.can_flick() { flicks += 1 }
  }

  expect flicks > 0
}

fn clips_of(descent: Descent) -> Int { descent.rope.bends.count(bend => bend.hold is :anchor(_)) }

fn hold(edit descent: Descent, controls: Controls, time: Duration) {
  for _ in 0..time.ms() * ticks_per_second / 1000 { descent.advance(controls) }
}

// What the survey says of each bird that has flushed.
fn disturbances(descent: Descent) -> List<Text> {
  descent.watches.filter_map(watch => "{watch.nest.name}: {try survey.disturbance(watch)}")
}

test "on 2166, a flick across Moss Pocket flushes its bird, and costs two stars" {
  var unflicked = Descent(cliff_numbered(2166)), warden = Warden()
  while unflicked.counted() < 5 { unflicked.advance(warden.decide(unflicked)) }
  hold(edit unflicked, Controls { run: -1 }, 4s)
  expect unflicked.rope.end == at(637, 4207) and unflicked.rope.pivot().hold == :anchor(1)

  var flicked = copy unflicked
  flicked.advance(Controls { flick: true })
  expect news.latest(flicked, unflicked.rope.log.size, false).filter(item => item is :flushed(_))
    == [:flushed("Your rope flushed the bird at Moss Pocket.")]

  hold(edit flicked, Controls { feed: 1 }, 20s)
  hold(edit unflicked, Controls { feed: 1 }, 20s)
  expect flicked.is_over() and survey.stars(flicked) == 1
  expect disturbances(flicked) == ["Moss Pocket: Flushed by the rope at 27.7 s"]
  expect unflicked.is_over() and survey.stars(unflicked) == 3
}

test "on 2507, a flick flushes the bird that the rope crosses, and the one where it comes to lie" {
  var descent = Descent(cliff_numbered(2507)), warden = Warden()
  for _ in 0..2500 { descent.advance(warden.decide(descent)) }
  expect descent.rope.end == at(2070, 3965)
  descent.advance(Controls { flick: true })
  expect disturbances(descent).sorted()
    == ["The Loft: Flushed by the rope at 20.9 s", "The Scullery: Flushed by the rope at 20.9 s"]
}

fn expect_hauled_to(descent: Descent, fixing: Bend) {
  expect descent.rope.pivot() == fixing and is_within(descent.rope.end, 0, fixing.at, 111)
  expect not is_within(descent.rope.end, 0, fixing.at, 79)
}

test "on 2984, hauling in takes the climber round the Mallet" {
  var descent = Descent(cliff_numbered(2984))
  hold(edit descent, Controls { feed: 1 }, 2s)
  hold(edit descent, Controls { run: 1 }, 2s)
  hold(edit descent, Controls { run: 1, feed: 1 }, 4s)
  hold(edit descent, Controls {}, 2s)
  expect survey.name_of(descent.rope, descent.rope.pivot().hold) == "the Mallet"
  hold(edit descent, Controls { feed: -1 }, 20s)
  expect_hauled_to(descent, descent.rope.bends[0])
}

test "on 2005, hauling in takes the climber round the Tusk, after a rest beside it" {
  var descent = Descent(cliff_numbered(2005))
  hold(edit descent, Controls { feed: 1 }, 2500ms)
  hold(edit descent, Controls { run: 1 }, 3s)
  hold(edit descent, Controls { run: 1, feed: 1 }, 4500ms)
  hold(edit descent, Controls {}, 2s)
  hold(edit descent, Controls { feed: -1 }, 2750ms)
  hold(edit descent, Controls {}, 1s)
  expect survey.name_of(descent.rope, descent.rope.pivot().hold) == "the Tusk"
  hold(edit descent, Controls { feed: -1 }, 20s)
  expect_hauled_to(descent, descent.rope.bends[0])
}
