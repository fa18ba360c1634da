import ./climber { Controls }
import ./coast { cliffs }
import ./helpers { at, block, play }
import ./warden { Warden }

test "a time is rounded up to a tenth of a second" {
  expect clock(0) == "0.0 s" and clock(2640) == "22.0 s" and clock(2641) == "22.1 s"
}

// The warden surveys Thrift Head, and `ending` takes over once every nest is counted.
fn finished(ending: Controls, time: Duration) -> Descent {
  var descent = Descent(cliffs[0]), warden = Warden()
  while descent.counted() < 3 { descent.advance(warden.decide(descent)) }
  play(edit descent, ending, time)
  while not descent.is_over() { descent.advance(Controls { feed: 1 }) }
  descent
}

test "dawdling costs one star, and flushing a bird costs two" {
  expect stars(finished(Controls {}, 0s)) == 3
  expect stars(finished(Controls {}, 10s)) == 2
  expect stars(finished(Controls { run: 1 }, 2s)) == 1
}

test "only counted nests are added up" {
  expect totals(Descent(cliffs[0]).watches) == "0 eggs and 0 chicks"
  expect totals(finished(Controls {}, 0s).watches) == "9 eggs and 3 chicks"
}

test "the rope's story tells each catch once, in order" {
  spurs = [block("the Anvil", 200, 500), block("the Tooth", 600, 1200)]
  var rope = Rope.hung(spurs, at(0, 0), at(0, 700)) else panic("the way is clear")
  for to in [at(900, 700), at(900, 500), at(900, 700), at(400, 700), at(400, 1400), at(900, 1500)] {
    expect rope.move_to(to)
  }

  expect rope.move_to(at(400, 1500)) and rope.move_to(at(900, 1500))
  expect rope.clip(1, at(900, 1550)) and rope.unclip(1, at(900, 1550)) and rope.move_to(at(0, 1500))
  expect rope_story(rope) == [
    "caught on the Anvil", "caught on the Tooth", "clipped to anchor B",
    "unclipped from anchor B", "came off the Tooth", "came off the Anvil",
  ]
}

test "a flush is put down to the climber, if the climber was too close" {
  watches = finished(Controls { run: 1 }, 2s).watches
  expect disturbance(watches[1]) is none
  expect (disturbance(watches[2]) else "").starts_with("Flushed by the climber at 1")
}
