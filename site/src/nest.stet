// When a nest counts, and when its bird flushes.
import ./flick { Flick }
import ./geometry { Distance, Point, Share, Span, is_within }

pub const ticks_per_second = 120

// A look takes a second and a quarter.
pub const look_ticks = 150

// The climber can see into a nest from this much further off than its alarm distance.
pub const sight = 240

// A look is steady while the climber stays this close to where it began.
pub const sway = 60

// A bird gives a warning when something is this close to its alarm distance.
const unease = 60

pub type Alarm = Int where 100 <= it <= 400
pub type Brood = eggs(Int) | chicks(Int)
pub data Nest { name: Text, at: Point, alarm: Alarm, brood: Brood }

pub fn Brood.words(self) -> Text {
  match self {
    :eggs(count) => count.with_noun("egg", "eggs")
    :chicks(count) => count.with_noun("chick", "chicks")
  }
}

// Where the climber and the rope are during one tick, and any flick that the tick began with.
pub data Pose { climber: Point, out: Distance, rope: List<Span>, flick: Flick? = none }

pub type Culprit = climber | rope
pub data Flush { tick: Int, culprit: Culprit }

pub fn Nest.is_seen_from(self, point: Point) -> Bool {
  spec squared = (point.x - @at.x) * (point.x - @at.x) + (point.y - @at.y) * (point.y - @at.y)
  claim result == (@alarm * @alarm < squared <= (@alarm + sight) * (@alarm + sight))

  is_within(point, 0, @at, @alarm + sight) and not is_within(point, 0, @at, @alarm)
}

// Tells what's within this distance of a place, if anything is. The climber is named before the
// rope, unless a flick got there first.
pub fn Pose.intruder(self, place: Point, distance: Distance) -> Culprit? {
  spec is_flicked_near = @flick is some(flick) and flick.comes_within(place, distance)
  spec is_climber_near = is_within(@climber, @out, place, distance)
  spec is_rope_near = any span in @rope {
    any share: Share { span.is_near_at(share, place, distance) }
  }

  claim (result == some(:climber)) == (is_climber_near and not is_flicked_near)
  claim (result is not none) == (is_climber_near or is_rope_near or is_flicked_near)

  if @flick is some(flick) and flick.comes_within(place, distance) { return :rope }
  if is_within(@climber, @out, place, distance) { return :climber }
  if @rope.any(span => span.comes_within(place, distance)) { return :rope }
  none
}

// What has happened to one nest. `look` has the climber's place at each tick of the current look.
// It's kept once the nest is counted, as the evidence for that.
pub type Watch {
  pub readonly nest: Nest,
  pub readonly look: List<Point> = [],
  pub readonly counted_at: Int? = none,
  pub readonly flush: Flush? = none,
}
  claim @look.size <= look_ticks and (@counted_at is not none) == (@look.size == look_ticks)
  claim every point in @look {
    @nest.is_seen_from(point) and is_within(point, 0, @look[0], sway)
  }

pub fn Watch.new(nest: Nest) -> Watch { Watch { nest } }

pub fn Watch.is_counted(self) -> Bool { @counted_at is not none }

pub fn Watch.is_uneasy(self, pose: Pose) -> Bool {
  @flush is none and pose.intruder(@nest.at, @nest.alarm + unease) is not none
}

pub fn Watch.observe(edit self, pose: Pose, tick: Int) {
  claim follows(old self, self, pose, tick)

  if @flush is none and pose.intruder(@nest.at, @nest.alarm) is some(culprit) {
    @flush = Flush { tick, culprit }
  }

  if @is_counted() { return }
  if pose.out > 0 or not @nest.is_seen_from(pose.climber) {
    @look.clear()
    return
  }

  if @look.first() is some(start) and not is_within(pose.climber, 0, start, sway) { @look.clear() }
  @look.push(pose.climber)
  if @look.size == look_ticks { @counted_at = tick }
}

// How one tick may change a watch.
pub spec fn follows(before: Watch, after: Watch, pose: Pose, tick: Int) -> Bool {
  after.nest == before.nest
    and flush_follows(before, after, pose, tick)
    and count_follows(before, after, pose, tick)
}

// A bird flushes exactly when something first comes within its alarm distance.
spec fn flush_follows(before: Watch, after: Watch, pose: Pose, tick: Int) -> Bool {
  if before.flush is not none { return after.flush == before.flush }
  match pose.intruder(before.nest.at, before.nest.alarm) {
    some(culprit) => after.flush == some(Flush { tick, culprit })
    none => after.flush is none
  }
}

// A count is final. Until then, a look grows by one tick at a time, and any break starts it over.
spec fn count_follows(before: Watch, after: Watch, pose: Pose, tick: Int) -> Bool {
  if before.is_counted() {
    return after.counted_at == before.counted_at and after.look == before.look
  }

  if pose.out > 0 or not before.nest.is_seen_from(pose.climber) { return after.look.is_empty() }
  is_steady = before.look.is_empty() or is_within(pose.climber, 0, before.look[0], sway)
  after.look == (if is_steady { before.look + [pose.climber] } else { [pose.climber] })
    and (after.counted_at is none or after.counted_at == some(tick))
}
