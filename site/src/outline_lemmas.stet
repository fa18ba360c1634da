// Why one outline, without the start that two paths share, holds all that lies between them. None
// of this runs.
import ./geometry { Point }
import ./outline { cut, cuts, lies_between }

// The start that two paths share is cut twice, so it can be left out.
pub proof fn shared_start_cancels(before: [Point], after: [Point], shared: Int, x: Int, y: Int) {
  require 0 <= shared < min(before.size, after.size) and before[..=shared] == after[..=shared]
  claim lies_between(before, after, x, y)
    == (cuts(before[shared..] + after[shared..].reversed(), x, y) % 2 == 1)

  cuts_split(before, shared, x, y)
  cuts_split(after, shared, x, y)
  cuts_backward(before[shared..], after[shared..], x, y)
}

proof fn cuts_split(path: [Point], at: Int, x: Int, y: Int) {
  require 0 <= at < path.size
  claim cuts(path, x, y) == cuts(path[..=at], x, y) + cuts(path[at..], x, y)

  if at < path.size - 1 { cuts_split(path[..path.size - 1], at, x, y) }
}

proof fn cuts_backward(down: [Point], up: [Point], x: Int, y: Int) {
  require down.size > 0 and up.size > 0
  claim cuts(down + up.reversed(), x, y)
    == cuts(down, x, y) + cut(down[down.size - 1], up[up.size - 1], x, y) + cuts(up, x, y)

  (rest, last) = (up[..up.size - 1], up[up.size - 1])
  prove down + up.reversed() == (down + [last]) + rest.reversed()
  if up.size > 1 { cuts_backward(down + [last], rest, x, y) }
}
