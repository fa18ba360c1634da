// How the climber moves: as a pendulum with legs. Lengths are in centimeters, and times in seconds.
import ./nest { ticks_per_second }
import ./spur { Spur }
import ./vector { Vector }
import ./wrapping { Bend, Hold }

pub const face_width = 3000
pub const body_radius = 55.0

const tick = 1.0 / F64(ticks_per_second)
const gravity = 980.0

// Running can hold the rope 50 degrees from plumb, and standing about 25.
const stride = 750.0
const run_speed = 520.0
const grip = 400.0
const scuff = 3.0
const air_steering = 150.0

// Boots hold less on a shorter rope than this. So after clipping an anchor from one side, the
// climber settles under it, and doesn't go on down at a slant.
const full_grip_rope = 600.0

// A kick lasts nearly two seconds, and goes three and a half meters out.
const kick_speed = 750.0
const pull_to_face = 800.0

const walk_down_speed = 260.0
const bound_down_speed = 520.0
const run_out_speed = walk_down_speed / 2.0
const haul_speed = 220.0
const brake = 1600.0

// A haul that's slower than this has stalled.
const stall_speed = 10.0

// This close to the stake or an anchor, there's no more rope to haul in.
const shortest_rope = 110.0

// Any closer to one than this, rope runs out by itself. So a climber who clips from right beside an
// anchor comes to hang below it.
const run_out_rope = 80.0

pub type Axis = Int where -1 <= it <= 1

// `run` is 1 for right, and `feed` is 1 to pay out rope or -1 to haul it in.
pub data Controls {
  run: Axis = 0,
  feed: Axis = 0,
  kick: Bool = false,
  clip: Bool = false,
  flick: Bool = false,
}

// Whether these would start the clock. A flick wouldn't, since at first there's nothing to flick.
pub fn Controls.is_a_move(self) -> Bool { @run != 0 or @feed != 0 or @kick or @clip }

pub data Climber { at: Vector, velocity: Vector = Vector {}, out: F64 = 0.0, out_speed: F64 = 0.0 }

pub fn Climber.is_airborne(self) -> Bool { @out > 0.0 }

// Whether a height, and the speed that may still add to it, come to no more than a kick's 3.52 m.
pub spec fn is_on_a_kick(out: F64, speed: F64) -> Bool {
  0.0 <= out <= 352.0 and -760.0 <= speed <= 760.0 and out + speed * speed / 1600.0 <= 352.0
}

// Moves the climber on by one tick. Slack is taken in at once, so the rope needs no length of its
// own.
pub fn Climber.step(edit self, controls: Controls, pivot: Bend, spurs: [Spur]) {
  claim if is_on_a_kick(old @out, old @out_speed) { is_on_a_kick(@out, @out_speed) }

  @bounce(controls.kick)
  start = @at
  @swing(controls, pivot)
  way = if @is_just_hauling(controls) { way_round(spurs, pivot, @at) } else { none }
  for spur in spurs { @keep_off(spur) }
  if way is some(onward) { @heave_if_stalled(start, onward) }
  @keep_on_face()
}

fn Climber.bounce(edit self, wants_kick: Bool) {
  claim if is_on_a_kick(old @out, old @out_speed) { is_on_a_kick(@out, @out_speed) }

  if wants_kick and not @is_airborne() { @out_speed = kick_speed }
  @out_speed -= pull_to_face * tick
  @out += @out_speed * tick
  if @out <= 0.0 { (@out, @out_speed) = (0.0, 0.0) }
}

fn Climber.swing(edit self, controls: Controls, bend: Bend) {
  pivot = Vector.of(bend.at)
  radius = (@at - pivot).length()
  along = (@at - pivot).direction()
  sideways = @sideways_speed(controls.run, along.turned(), radius)
  outward = @outward_speed(@feed_speed(controls.feed, bend.hold, radius), along)

  // The speeds turn with the rope, so that a free swing neither gains nor loses height.
  new_along = (along * max(radius, shortest_rope) + along.turned() * (sideways * tick)).direction()
  @at = pivot + new_along * (radius + outward * tick)
  @velocity = new_along * outward + new_along.turned() * sideways
}

fn Climber.sideways_speed(self, run: Axis, across: Vector, radius: F64) -> F64 {
  speed = @velocity.dot(across) + gravity * across.y * tick
  push = F64(run) * (if across.x < 0.0 { -1.0 } else { 1.0 })
  if @is_airborne() { return speed + push * air_steering * tick }
  if run != 0 { return speed + stride * (push - speed / run_speed) * tick }
  held = grip * min(radius / full_grip_rope, 1.0).powi(2)
  speed.sign() * max(speed.abs() * (1.0 - scuff * tick) - held * tick, 0.0)
}

// How fast rope is fed out, at this distance from what holds it.
fn Climber.feed_speed(self, feed: Axis, hold: Hold, radius: F64) -> F64 {
  if feed == 1 {
    return if @is_airborne() { bound_down_speed } else { walk_down_speed }
  }

  // A spur only bends the rope, so hauling in takes the climber on round its corner.
  is_fixed = hold is not :spur(..)
  if is_fixed and radius < run_out_rope { return run_out_speed }
  shortest = if is_fixed { shortest_rope } else { 0.0 }
  if feed == -1 and radius > shortest { -haul_speed } else { 0.0 }
}

// The climber falls along the rope until it's running as fast as it's being fed.
fn Climber.outward_speed(self, fed: F64, along: Vector) -> F64 {
  speed = @velocity.dot(along)
  min(speed + gravity * along.y * tick, max(fed, speed - brake * tick))
}

// Where a climber who has run into a spur is just clear of it, and the direction out of the rock.
data Contact { at: Vector, away: Vector }

fn contact_with(spur: Spur, at: Vector) -> Contact? {
  nearest = nearest_on(spur, at)
  if (at - nearest).length() >= body_radius { return none }
  away = (at - nearest).direction()
  Contact { at: nearest + away * body_radius, away }
}

fn Climber.keep_off(edit self, spur: Spur) {
  contact = contact_with(spur, @at) else return
  @at = contact.at
  @velocity -= contact.away * min(@velocity.dot(contact.away), 0.0)
}

fn Climber.is_just_hauling(self, controls: Controls) -> Bool {
  controls.feed == -1 and controls.run == 0 and not @is_airborne()
}

// The direction along the rock that leads back up the rope, or none if no spur is in the way.
fn way_round(spurs: [Spur], pivot: Bend, at: Vector) -> Vector? {
  for spur in spurs {
    contact = contact_with(spur, at) else continue
    rope = contact.at - Vector.of(pivot.at)
    if rope.dot(contact.away) <= 0.0 { continue }
    came_clockwise = match pivot.hold {
      :spur(_, turn) if spur.corners.has(pivot.at) => turn > 0
      else => (contact.at - Vector.of(spur.center)).dot(rope.turned()) > 0.0
    }

    return contact.away.turned() * (if came_clockwise { 1.0 } else { -1.0 })
  }

  none
}

// The rope may pull straight into the rock, so a climber who has stalled heaves on round it.
fn Climber.heave_if_stalled(edit self, start: Vector, onward: Vector) {
  if (@at - start).dot(onward) < stall_speed * tick { @velocity = onward * haul_speed }
}

fn nearest_on(spur: Spur, point: Vector) -> Vector {
  var nearest = Vector.of(spur.corners[0])
  for i, corner in spur.corners {
    start = Vector.of(corner)
    edge = Vector.of(spur.corner_after(i)) - start
    foot = start + edge * ((point - start).dot(edge) / edge.dot(edge)).clamp(0.0, 1.0)
    if (point - foot).length() < (point - nearest).length() { nearest = foot }
  }

  nearest
}

fn Climber.keep_on_face(edit self) {
  x = @at.x.clamp(body_radius, F64(face_width) - body_radius)
  if x != @at.x { (@at.x, @velocity.x) = (x, 0.0) }
  if @at.y < body_radius { (@at.y, @velocity.y) = (body_radius, 0.0) }
}
