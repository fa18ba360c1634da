import ./geometry { Span, side }
import ./helpers { at }

fn slide(edit sweep: Sweep, from: Cm, to: Cm) {
  sweep.add([at(0, 0), at(from, 2000)], [at(0, 0), at(to, 2000)])
}

test "a rope that only gets longer sweeps nothing" {
  var sweep = Sweep(3000)
  sweep.add([at(0, 0), at(0, 100)], [at(0, 0), at(0, 2000)])
  expect sweep.strips.all(strip => strip.stretches.is_empty())
}

test "many small steps sweep one whole triangle, and going back over it adds nothing" {
  var sweep = Sweep(3000)
  for x in 0..1000 by 4 { slide(edit sweep, x, x + 4) }
  expect sweep.square_meters() == 100
  expect sweep.strips[99].stretches == [Stretch { left: 0, right: 497 }]
  slide(edit sweep, 1000, -500)
  expect sweep.square_meters() == 150
}

test "nothing is swept above a bend" {
  var sweep = Sweep(3000)
  sweep.add([at(0, 0), at(0, 2000)], [at(0, 0), at(0, 1000), at(1000, 2000)])
  expect sweep.square_meters() == 50
  expect sweep.strips[99].stretches.is_empty()
}

test "the gap between two swept parts stays unswept" {
  var sweep = Sweep(3000)
  slide(edit sweep, -900, -500)
  slide(edit sweep, 500, 900)
  expect sweep.square_meters() == 80 and sweep.strips[150].stretches.size == 2
}

type Near = Int where -40 <= it <= 140

fn is_in_triangle(a: Point, b: Point, c: Point, point: Point) -> Bool {
  sides = [side(a, b, point), side(b, c, point), side(c, a, point)]
  sides.all(turn => turn > 0) or sides.all(turn => turn < 0)
}

// The claims tell what's inside by counting cuts, and this tells it another way. It passes over the
// centimeter next to each edge, which may be rounded either way.
test "a swing sweeps its triangle" (a: (Near, Near), b: (Near, Near), c: (Near, Near)) {
  (pivot, from, to) = (at(a.0, a.1), at(b.0, b.1), at(c.0, c.1))
  var sweep = Sweep(100)
  sweep.add([pivot, from], [pivot, to])
  for row, strip in sweep.strips {
    for x in -45..145 by 3 {
      point = at(x, row * 10 + 5)
      edges = [Span { from: pivot, to: from }, Span { from, to }, Span { from: to, to: pivot }]
      if edges.any(edge => edge.comes_within(point, 1)) { continue }
      expect strip.stretches.any(stretch => stretch.has(x))
        == is_in_triangle(pivot, from, to, point)
    }
  }
}
