// One descent of one cliff, which ties the climber, the rope and the nests together. The rules
// that its claims give by number are those under "What must always hold" in README.md.
import ./cliff { Cliff }
import ./climber { Climber, Controls, is_on_a_kick }
import ./flick { Flick }
import ./geometry { Distance, Point, is_within }
import ./nest { Pose, Watch }
import ./outline { lies_between }
import ./rope { Rope }
import ./sweep { Sweep, strip_height }
import ./vector { Vector }
import ./wrapping { Bend }

pub const reach = 170
const first_drop = 200
const ticks_per_footprint = 12

// What the climber can do with an anchor that's within reach.
pub type Offer = clip(anchor: Size) | unclip(anchor: Size)

pub type Descent {
  pub readonly cliff: Cliff,
  pub readonly climber: Climber,
  pub readonly rope: Rope,
  pub readonly watches: List<Watch>,
  pub readonly sweep: Sweep,
  pub readonly trail: List<Point>,
  pub readonly ticks: Int = 0,
  // The flick that the latest tick began with, if it had one, which `pose` shows to the birds.
  flicked: Flick? = none,
}
  // The rope minds every one of the cliff's spurs, and each of its nests has just one watch.
  claim @rope.spurs == @cliff.spurs
  claim @watches.size == @cliff.nests.size
  claim every i, watch in @watches { watch.nest == @cliff.nests[i] }
  // The rope ends where the climber is, who's never further out than a kick can go.
  claim @rope.end == @climber.at.rounded()
  claim is_on_a_kick(@climber.out, @climber.out_speed)
  claim @rope.bends[0].at == @cliff.stake
  // Rules 1 and 2. Whatever happens, it's the same rope on the same cliff, and it has jumped no
  // spur.
  claim every method { @cliff == old @cliff and @rope.is_led_from(old @rope) }
  // Rules 4 and 5. Each tick judges every nest once, by where the climber and the rope really are.
  claim every pub method {
    every i, before in old @watches {
      if @ticks == old @ticks {
        identical(@watches[i], before)
      } else {
        nest.follows(before, @watches[i], @pose(), @ticks)
      }
    }
  }
  // Rules 4 and 5. No count is ever lost or made again, and no bird comes back.
  claim every method {
    every i, before in old @watches {
      (before.counted_at is none or @watches[i].counted_at == before.counted_at)
        and (before.flush is none or @watches[i].flush == before.flush)
    }
  }
  // Rule 6. The swept area reaches the sea. It gains all that the rope passes over, and no more.
  claim @sweep.strips.size == @cliff.depth / strip_height
  claim every pub method {
    @sweep.is_extended_from(old @sweep, (old @rope).points(), @rope.points())
  }

pub fn Descent.new(cliff: Cliff) -> Descent {
  claim result.cliff == cliff and result.ticks == 0 and result.rope.bends.size == 1
  claim every watch in result.watches { watch.look.is_empty() and watch.flush is none }
  claim every strip in result.sweep.strips { strip.stretches.is_empty() }

  start = Point { x: cliff.stake.x, y: cliff.stake.y + first_drop }
  Descent {
    cliff,
    climber: Climber { at: Vector.of(start) },
    rope: Rope.hung(cliff.spurs, cliff.stake, start) else panic("a spur is under the stake"),
    watches: cliff.nests.map(nest => Watch(nest)),
    sweep: Sweep(cliff.depth),
    trail: [start],
  }
}

pub fn Descent.is_over(self) -> Bool { @rope.end.y >= @cliff.depth }
pub fn Descent.counted(self) -> Int { @watches.count(watch => watch.is_counted()) }
pub fn Descent.flushed(self) -> Int { @watches.count(watch => watch.flush is not none) }

// The climber's height off the face. It's rounded up, so it's zero only with both feet on the rock.
pub fn Descent.out(self) -> Distance {
  claim F64(result) == @climber.out.ceil()
  claim (result > 0) == @climber.is_airborne()

  @climber.out.ceil().to_int_clamped(0, 1000)
}

// The birds see the climber at the rope's end, every length of the rope, and its way in a flick.
pub fn Descent.pose(self) -> Pose {
  claim result.climber == @rope.end and result.out == @out()
  claim result.rope == @rope.spans(result.out) and result.flick == @flicked

  Pose { climber: @rope.end, out: @out(), rope: @rope.spans(@out()), flick: @flicked }
}

// An arm reaches 1.7 m, and height off the face counts toward that.
spec fn Descent.can_reach(self, anchor: Point) -> Bool {
  (across, down) = (anchor.x - @rope.end.x, anchor.y - @rope.end.y)
  across * across + down * down + @out() * @out() <= 170 * 170
}

pub fn Descent.offer(self) -> Offer? {
  claim if result is some(:clip(i) | :unclip(i)) {
    i < @cliff.anchors.size and @can_reach(@cliff.anchors[i])
  }

  // The first anchor within reach is offered, unless it's clipped and the rope is held beyond it.
  claim every i, at in @cliff.anchors {
    if @can_reach(at) and every earlier in @cliff.anchors[..i] { not @can_reach(earlier) } {
      (result == some(:clip(i))) == (every bend in @rope.bends { bend.hold != :anchor(i) })
        and (result == some(:unclip(i))) == (@rope.bends.last()?.hold == some(:anchor(i)))
    }
  }

  anchor = try @cliff.anchors.find_where(at => is_within(@rope.end, @out(), at, reach))
  if @rope.pivot().hold == :anchor(anchor) { return :unclip(anchor) }
  if @rope.is_clipped_to(anchor) { none } else { :clip(anchor) }
}

// A flick reaches any distance, but takes both feet on the rock. And the rope can't come out of a
// clip before it's off every spur that it caught on since.
pub fn Descent.can_flick(self) -> Bool {
  claim result == (@out() == 0 and @rope.bends.last()?.hold is some(:anchor(_)))

  not @climber.is_airborne() and @rope.pivot().hold is :anchor(_)
}

// Plays one tick. Nothing else changes a descent.
pub fn Descent.advance(edit self, controls: Controls) {
  claim if old @is_over() { identical(self, old self) } else { @ticks == old @ticks + 1 }
  claim changes_clips_as_asked(old self, @rope, controls)
  claim counts_only_from_a_distance(old self, self)
  claim old @is_over() or birds_see_any_flick(old self, self, controls)

  if @is_over() { return }
  before = @rope.path()
  @flicked = none
  if controls.clip { @use_anchor() } else if controls.flick { @flick() }
  @move(controls)
  after = @rope.path()
  if after != before { @sweep.add(before, after) }

  @ticks += 1
  if @ticks % ticks_per_footprint == 0 and @trail.last() != @rope.end { @trail.push(@rope.end) }
  pose = @pose()
  for edit watch in @watches { watch.observe(pose, @ticks) }
}

// Rule 3. A clip holds everything above it, and clips change only when the player asks. C changes
// just the one that was offered, and a flick with no C undoes just the latest.
spec fn changes_clips_as_asked(before: Descent, rope: Rope, controls: Controls) -> Bool {
  (was, now) = (before.rope.fixings(), rope.fixings())
  if now == was { return rope.is_held_like(before.rope, none) }
  if not controls.clip {
    return controls.flick
      and before.can_flick()
      and rope.is_held_like(before.rope, some(before.rope.pivot().hold))
      and now + [before.rope.pivot()] == was
  }

  match before.offer() {
    some(:clip(i)) => rope.is_held_like(before.rope, none)
      and now == was + [Bend { at: before.cliff.anchors[i], hold: :anchor(i) }]
    some(:unclip(i)) =>
      rope.is_held_like(before.rope, some(:anchor(i))) and now + [before.rope.pivot()] == was
    none => false
  }
}

// Rule 4. Nobody counts a nest from the air, or from inside its alarm distance.
spec fn counts_only_from_a_distance(before: Descent, after: Descent) -> Bool {
  every i, watch in after.watches {
    if watch.is_counted() and not before.watches[i].is_counted() {
      not after.climber.is_airborne()
        and not is_within(after.rope.end, 0, watch.nest.at, watch.nest.alarm)
    }
  }
}

// Rule 5, for the rope's way across in a flick. The birds are shown just the flicks that undo a
// clip, as they really went, and none sits calmly on a nest that the rope has gone over.
spec fn birds_see_any_flick(before: Descent, after: Descent, controls: Controls) -> Bool {
  if controls.clip or after.rope.fixings() == before.rope.fixings() { return after.flicked is none }
  shown = after.flicked else return false

  // The climber takes a step in the same tick, so the flick doesn't end at `after.rope`.
  var just_flicked = before.rope
  _ = just_flicked.flick()
  (from, to) = (before.rope.points(), just_flicked.points())
  shown.from == from and shown.to == to and every watch in after.watches {
    watch.flush is not none or not lies_between(from, to, watch.nest.at.x, watch.nest.at.y)
  }
}

fn Descent.use_anchor(edit self) {
  claim changes_clips_as_asked(old self, @rope, Controls { clip: true })
    and @rope.end == old @rope.end

  _ = match @offer() {
    some(:clip(anchor)) => @rope.clip(anchor, @cliff.anchors[anchor])
    some(:unclip(anchor)) => @rope.unclip(anchor, @cliff.anchors[anchor])
    none => false
  }
}

fn Descent.flick(edit self) {
  claim changes_clips_as_asked(old self, @rope, Controls { flick: true })
  claim @rope.end == old @rope.end and identical(@climber, old @climber)

  from = @rope.path()
  if @can_flick() and @rope.flick() { @flicked = Flick { from, to: @rope.path() } }
}

// The physics proposes a step. If the rope refuses it, the climber stops short.
fn Descent.move(edit self, controls: Controls) {
  claim @rope.fixings() == (old @rope).fixings() and @rope.is_held_like(old @rope, none)

  start = @climber.at
  @climber.step(controls, @rope.pivot(), @cliff.spurs)
  to = @climber.at.rounded()
  if to != @rope.end and not @rope.move_to(to) {
    @climber = Climber { ..@climber, at: start, velocity: Vector {} }
  }
}
