import random
import ./climber { Controls }
import ./descent { Descent, reach }
import ./explorer { cliff_numbered }
import ./fairness { expect_convex_spurs, expect_no_pinch }
import ./geometry { is_within }
import ./helpers { cliff_known_as, clips_of, is_taut, play, wardens_descent }
import ./nest { ticks_per_second }
import ./news
import ./survey
import ./warden { Warden }
import ./wild { Wild }

test "every cliff can be surveyed in full, within par, without flushing a bird" {
  cliff = cliffs[each(0..cliffs.size)]
  descent = wardens_descent(cliff)
  expect descent.is_over()
  expect (descent.counted(), descent.flushed()) == (cliff.nests.size, 0)
  expect survey.stars(descent) == 3
}

test "on a cliff with anchors, the warden's way flushes a bird if the clips are left out" {
  for cliff in cliffs.filter(cliff => cliff.anchors.size > 0) {
    careless = Cliff { ..cliff, route: cliff.route.filter(leg => leg != :clip) }
    expect wardens_descent(careless).flushed() > 0
  }
}

test "every spur is convex and clockwise, round its center" {
  for cliff in cliffs { expect_convex_spurs(cliff) }
}

// Only the first anchor within reach is offered, so it would hide a second.
test "no two anchors are within reach at once" {
  for cliff in cliffs {
    for anchor in cliff.anchors {
      expect cliff.anchors.count(other => is_within(anchor, 0, other, 2 * reach)) == 1
    }
  }
}

test "no rope from an anchor can be pinched between two spurs" {
  for cliff in cliffs { expect_no_pinch(cliff) }
}

// The claims would let the rope refuse every flick, and say nothing about slack.
test "in wild play, a flick works just when it's ready, and leaves the rope taut" {
  set_time_limit(120s)
  cliff = cliff_known_as(each(2, 3, 4, 2000, 3000, 3999))
  var rng = random.new(each(0..3)), descent = Descent(cliff), warden = Warden()
  var wild = Wild { feeds: [0, 1] }, flicks = 0
  while not descent.is_over() and descent.ticks < 40 * ticks_per_second {
    controls = wild.decide(edit rng)
    is_clipped = clips_of(descent) > 0
    descent.advance(
      if is_clipped {
        Controls { ..controls, clip: descent.offer() is some(:clip(_)) }
      } else {
        warden.decide(descent)
      }
    )
    if descent.is_over() or descent.ticks % 10 != 0 { continue }

    var flicked = copy descent
    flicked.advance(Controls { flick: true })
    expect clips_of(descent) - clips_of(flicked) == (if descent.can_flick() { 1 } else { 0 })
    expect is_taut(flicked.rope) and is_within(flicked.rope.end, 0, descent.rope.end, 15)
    if descent.can_flick() { flicks += 1 }
  }

  expect flicks > 0
}

// What the survey says of each bird that has flushed.
fn disturbances(descent: Descent) -> List<Text> {
  descent.watches.filter_map(watch => "{watch.nest.name}: {try survey.disturbance(watch)}")
}

test "on 2166, a flick across Moss Pocket flushes its bird, and costs two stars" {
  var unflicked = Descent(cliff_numbered(2166)), warden = Warden()
  while unflicked.counted() < 5 { unflicked.advance(warden.decide(unflicked)) }
  play(edit unflicked, Controls { run: -1 }, 4s)
  expect unflicked.rope.end == at(637, 4207) and unflicked.rope.pivot().hold == :anchor(1)

  var flicked = copy unflicked
  flicked.advance(Controls { flick: true })
  expect news.latest(flicked, unflicked.rope.log.size, false).filter(item => item is :flushed(_))
    == [:flushed("Your rope flushed the bird at Moss Pocket.")]

  play(edit flicked, Controls { feed: 1 }, 20s)
  play(edit unflicked, Controls { feed: 1 }, 20s)
  expect flicked.is_over() and survey.stars(flicked) == 1
  expect disturbances(flicked) == ["Moss Pocket: Flushed by the rope at 27.7 s"]
  expect unflicked.is_over() and survey.stars(unflicked) == 3
}

test "on 2507, a flick flushes the bird that the rope crosses, and the one where it comes to lie" {
  var descent = Descent(cliff_numbered(2507)), warden = Warden()
  for _ in 0..2500 { descent.advance(warden.decide(descent)) }
  expect descent.rope.end == at(2070, 3965)
  descent.advance(Controls { flick: true })
  expect disturbances(descent).sorted()
    == ["The Loft: Flushed by the rope at 20.9 s", "The Scullery: Flushed by the rope at 20.9 s"]
}
