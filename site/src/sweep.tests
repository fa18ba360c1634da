import ./helpers { at }

fn slide(edit sweep: Sweep, from: Cm, to: Cm) {
  sweep.add([at(0, 0), at(from, 2000)], [at(0, 0), at(to, 2000)])
}

test "a rope that only gets longer sweeps nothing" {
  var sweep = Sweep(3000)
  sweep.add([at(0, 0), at(0, 100)], [at(0, 0), at(0, 2000)])
  expect sweep.strips.all(strip => strip.stretches.is_empty())
}

test "many small steps sweep one whole triangle, and going back over it adds nothing" {
  var sweep = Sweep(3000)
  for x in 0..1000 by 4 { slide(edit sweep, x, x + 4) }
  expect sweep.square_meters() == 100
  expect sweep.strips[99].stretches == [Stretch { left: 0, right: 497 }]
  slide(edit sweep, 1000, -500)
  expect sweep.square_meters() == 150
}

test "nothing is swept above a bend" {
  var sweep = Sweep(3000)
  sweep.add([at(0, 0), at(0, 2000)], [at(0, 0), at(0, 1000), at(1000, 2000)])
  expect sweep.square_meters() == 50
  expect sweep.strips[99].stretches.is_empty()
}

test "the gap between two swept parts stays unswept" {
  var sweep = Sweep(3000)
  slide(edit sweep, -900, -500)
  slide(edit sweep, 500, 900)
  expect sweep.square_meters() == 80 and sweep.strips[150].stretches.size == 2
}
