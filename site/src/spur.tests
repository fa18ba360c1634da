import ./helpers { at, block }

const anvil = block("the Anvil", 0, 0)

test "a line may touch a spur, but not enter it" {
  expect anvil.is_cleared(at(-100, -500), at(-100, 500))
  expect anvil.is_cleared(at(-200, 0), at(0, 200))
  expect not anvil.is_cleared(at(-99, -500), at(-99, 500))
  expect not anvil.is_cleared(at(-200, 0), at(0, 199))
  expect not anvil.is_cleared(at(-100, -100), at(100, 100))
  expect not anvil.is_cleared(at(5, 5), at(5, 5))
}

type Near = Int where -4 <= it <= 4

// No difference here is over 8, so a line that's inside at all is inside for 1/56 of its length.
test "a line is refused only if a point on it is in the rock" (a: (Near, Near), b: (Near, Near)) {
  enters = List.filled_by(121, i => i).any(part => {
    (a.0 * (120 - part) + b.0 * part).abs() < 240 and (a.1 * (120 - part) + b.1 * part).abs() < 240
  })

  expect block("", 0, 0, half: 2).is_cleared(at(a.0, a.1), at(b.0, b.1)) == not enters
}

test "only a step that passes under a spur crosses its plumb line" {
  expect anvil.crossing(at(-50, 300), at(50, 300)) == 1
  expect anvil.crossing(at(50, 300), at(-50, 300)) == -1
  expect anvil.crossing(at(-50, -300), at(50, -300)) == 0
  expect anvil.crossing(at(-50, 300), at(0, 300)) + anvil.crossing(at(0, 300), at(50, 300)) == 1
}
