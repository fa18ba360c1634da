// A cliff that's being laid out from the top down, with a stand-in for the warden on it. Nests and
// spurs go only where the rope hasn't been, and from then on the rope has to keep off the nests.
import ./cliff { Cliff, crag }
import ./climber { Climber, Controls, face_width }
import ./descent { Descent, reach }
import ./geometry { Distance, Point, Span, is_within }
import ./nest { Nest, look_ticks, ticks_per_second }
import ./vector { Vector }
import ./warden { has_reached, steer }
import ./wrapping { Bend }

// The real warden's looks end a little sooner than the stand-in's, so this is more than the 40 cm
// that the warden has to keep from a red ring.
const nest_room = 60

// The climber fits between two spurs, and between a spur and the edge of the face.
pub const spur_room = 80
const edge_room = 50

const ticks_per_sample = 6

// A stand-in who takes longer than this over one leg is stuck on a spur.
const longest_leg = 10 * ticks_per_second

// The room that a nest, a spur or an anchor has to itself.
data Plot { center: Point, radius: Distance }

// `swept` has the rope's free length, every few ticks.
pub type Draft {
  pub readonly cliff: Cliff,
  pub readonly climber: Climber,
  pub readonly swept: List<Span>,
  bends: List<Bend>,
  plots: List<Plot> = [],
  ticks: Int = 0,
}

pub fn Draft.new(bare: Cliff) -> Draft {
  start = Descent(bare)
  Draft { cliff: bare, climber: start.climber, swept: start.rope.spans(0), bends: start.rope.bends }
}

pub fn Draft.pivot(self) -> Bend { @bends[@bends.size - 1] }

// Each of these three adds nothing, and returns false, if there's no room.
pub fn Draft.add_nest(edit self, nest: Nest) -> Bool {
  plot = Plot { center: nest.at, radius: nest.alarm + nest_room }
  if not @has_room(plot) or @has_swept(plot) { return false }
  @plots.push(plot)
  @cliff.route.push(:look(@cliff.nests.size))
  @cliff.nests.push(nest)
  true
}

pub fn Draft.add_spur(edit self, center: Point, half_width: Int, half_height: Int) -> Bool {
  plot = Plot { center, radius: max(half_width, half_height) + spur_room }
  if not @has_room(plot) or @has_swept(plot) { return false }
  @plots.push(plot)
  @cliff.spurs.push(crag("", center.x, center.y, F64(half_width), F64(half_height)))
  true
}

pub fn Draft.add_anchor(edit self, at: Point) -> Bool {
  plot = Plot { center: at, radius: reach }
  if not @has_room(plot) { return false }
  @plots.push(plot)
  @cliff.anchors.push(at)
  true
}

fn Draft.has_room(self, plot: Plot) -> Bool {
  margin = plot.radius + edge_room
  margin <= plot.center.x <= face_width - margin
    and margin <= plot.center.y <= @cliff.depth - margin
    and not @plots.any(other => is_within(plot.center, 0, other.center, plot.radius + other.radius))
}

fn Draft.has_swept(self, plot: Plot) -> Bool {
  @swept.any(span => span.comes_within(plot.center, plot.radius))
}

// Whether a straight length of rope would keep well off every nest.
pub fn Draft.is_quiet(self, span: Span) -> Bool {
  not @cliff.nests.any(nest => span.comes_within(nest.at, nest.alarm + nest_room))
}

// Each of these three returns false if the stand-in is stuck or comes too near a nest. The draft is
// then of no further use.
pub fn Draft.go(edit self, to: Point) -> Bool {
  @cliff.route.push(:go(to.x, to.y))
  for _ in 0..longest_leg {
    is_there = has_reached(@climber, Vector.of(to))
    if not @step(steer(@climber, @pivot().at, Vector.of(to))) { return false }
    if is_there { return true }
  }

  false
}

pub fn Draft.look_from(edit self, place: Point) -> Bool {
  for _ in 0..look_ticks {
    if not @step(steer(@climber, @pivot().at, Vector.of(place))) { return false }
  }

  true
}

// Clips the latest anchor.
pub fn Draft.clip(edit self) -> Bool {
  anchor = @cliff.anchors.size - 1
  @cliff.route.push(:clip)
  @swept.push(Span { from: @pivot().at, to: @cliff.anchors[anchor] })
  @bends.push(Bend { at: @cliff.anchors[anchor], hold: :anchor(anchor) })
  @is_quiet(@swept[@swept.size - 1]) and @step(Controls {})
}

// This is a Descent's tick without its checks and records, since a Descent's cliff can't grow.
fn Draft.step(edit self, controls: Controls) -> Bool {
  from = @climber.at.rounded()
  @climber.step(controls, @pivot(), @cliff.spurs)
  to = @climber.at.rounded()
  plan = wrapping.plan(@cliff.spurs, @bends, from, to)
  @bends.truncate(@bends.size - plan.unwraps)
  @bends.extend(plan.wraps)

  @ticks += 1
  if @ticks % ticks_per_sample != 0 { return true }
  span = Span { from: @pivot().at, to }
  @swept.push(span)
  @is_quiet(span)
}
