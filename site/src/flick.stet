// The rope's way across the face in a flick, which moves it all at once.
import ./geometry { Distance, Point, Share, Span }
import ./outline { is_between, lies_between }

// The rope's paths just before and just after. Both lie on the face, and have the same two ends.
pub data Flick { from: List<Point>, to: List<Point> }

// Whether the rope passed over a place, or came to lie within this distance of it. It can't pass
// any nearer to other places than it was at the start, which the tick before has judged.
pub fn Flick.comes_within(self, place: Point, distance: Distance) -> Bool {
  spec ends_near = any i in 1..@to.size {
    any share: Share {
      Span { from: @to[i - 1], to: @to[i] }.is_near_at(share, place, distance)
    }
  }

  claim result == (ends_near or lies_between(@from, @to, place.x, place.y))

  for i in 1..@to.size {
    span = Span { from: @to[i - 1], to: @to[i] }
    if span.comes_within(place, distance) { return true }
  }

  is_between(@from, @to, place)
}
