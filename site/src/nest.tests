import ./geometry { Cm }
import ./helpers { at }

const nest = Nest { name: "Thrift Ledge", at: at(0, 1000), alarm: 200, brood: :eggs(4) }

// The rope comes from far off to the right, so that only the climber can be near the nest.
fn standing(x: Cm, out: Distance = 0) -> Pose {
  Pose { climber: at(x, 1000), out, rope: [Span { from: at(5000, 1000), to: at(x, 1000), out }] }
}

fn hold(edit watch: Watch, pose: Pose, ticks: Int) {
  for tick in 0..ticks { watch.observe(pose, tick) }
}

fn after_holding(pose: Pose, ticks: Int) -> Watch {
  var watch = Watch(nest)
  hold(edit watch, pose, ticks)
  watch
}

test "a nest counts after a full look, and only once" {
  expect not after_holding(standing(300), 149).is_counted()
  expect after_holding(standing(300), 150).counted_at == 149
  expect after_holding(standing(300), 900).counted_at == 149
}

test "a look has to be from outside the alarm distance, and within sight" {
  expect not after_holding(standing(200), 200).is_counted()
  expect after_holding(standing(201), 200).is_counted()
  expect after_holding(standing(440), 200).is_counted()
  expect not after_holding(standing(441), 200).is_counted()
}

test "a look starts over if the climber kicks off, strays or moves away" {
  var watch = after_holding(standing(300), 149)
  watch.observe(each(standing(300, out: 1), standing(361), standing(900)), 0)
  hold(edit watch, standing(300), 149)
  expect not watch.is_counted()
}

test "a little sway doesn't spoil a look" {
  var watch = after_holding(standing(300), 149)
  watch.observe(standing(360), 149)
  expect watch.is_counted()
}

test "the climber flushes a bird at its alarm distance, and can bound over it" {
  expect after_holding(standing(201), 1).flush is none
  expect after_holding(standing(200), 9).flush == Flush { tick: 0, culprit: :climber }
  expect after_holding(standing(0, out: 300), 1).flush is none
}

test "the rope flushes a bird that was passed long ago, and the count stands" {
  var watch = after_holding(standing(300), 150)
  above = Span { from: at(200, 0), to: at(200, 2000) }
  below = Span { from: at(200, 2000), to: at(900, 4000) }
  watch.observe(Pose { climber: at(900, 4000), out: 0, rope: [above, below] }, 500)
  expect watch.flush == Flush { tick: 500, culprit: :rope } and watch.counted_at == 149
}
