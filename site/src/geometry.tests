import ./helpers { at }

test "a turn to the right on the screen is positive" {
  expect side(at(0, 0), at(10, 0), at(10, 5)) > 0
  expect side(at(0, 0), at(10, 0), at(10, -5)) < 0
  expect side(at(0, 0), at(10, 0), at(30, 0)) == 0
}

test "a span is measured from its nearest point, which may be an end" {
  span = Span { from: at(0, 0), to: at(0, 1000) }
  expect span.comes_within(at(200, 500), 200) and not span.comes_within(at(201, 500), 200)
  expect span.comes_within(at(30, -40), 50) and not span.comes_within(at(30, -40), 49)
  expect span.comes_within(at(30, 1040), 50) and not span.comes_within(at(30, 1040), 49)
}

test "a kick lifts the low end of a span clear, but not the high end" {
  span = Span { from: at(0, 0), to: at(0, 2000), out: 350 }
  expect not span.comes_within(at(0, 1800), 200)
  expect span.comes_within(at(0, 600), 200)
}

test "the largest span doesn't overflow" {
  span = Span { from: at(-10_000, -10_000), to: at(10_000, 10_000), out: 1000 }
  expect not span.comes_within(at(10_000, 0), 1000)
}
