import ./descent { reach }
import ./fairness { expect_convex_spurs, expect_no_pinch }
import ./geometry { is_within }
import ./helpers { wardens_descent }
import ./survey

test "every cliff can be surveyed in full, within par, without flushing a bird" {
  cliff = cliffs[each(0..cliffs.size)]
  descent = wardens_descent(cliff)
  expect descent.is_over()
  expect (descent.counted(), descent.flushed()) == (cliff.nests.size, 0)
  expect survey.stars(descent) == 3
}

test "on a cliff with anchors, the warden's way flushes a bird if the clips are left out" {
  for cliff in cliffs.filter(cliff => cliff.anchors.size > 0) {
    careless = Cliff { ..cliff, route: cliff.route.filter(leg => leg != :clip) }
    expect wardens_descent(careless).flushed() > 0
  }
}

test "every spur is convex and clockwise, round its center" {
  for cliff in cliffs { expect_convex_spurs(cliff) }
}

// Only the first anchor within reach is offered, so it would hide a second.
test "no two anchors are within reach at once" {
  for cliff in cliffs {
    for anchor in cliff.anchors {
      expect cliff.anchors.count(other => is_within(anchor, 0, other, 2 * reach)) == 1
    }
  }
}

test "no rope from an anchor can be pinched between two spurs" {
  for cliff in cliffs { expect_no_pinch(cliff) }
}
