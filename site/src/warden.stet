// The warden knows a clean way down each cliff, and follows it with the same controls as a player.
import ./climber { Axis, Climber, Controls }
import ./descent { Descent }
import ./geometry { Point }
import ./vector { Vector }

const near_enough = 45.0

pub type Warden { leg: Size = 0, target: Vector? = none, has_kicked: Bool = false }

pub fn Warden.new() -> Warden { Warden {} }

// The controls for the next tick. At the end of the route, the warden just walks down.
pub fn Warden.decide(edit self, descent: Descent) -> Controls {
  leg = descent.cliff.route.get(@leg) else return Controls { feed: 1 }
  (climber, pivot) = (descent.climber, descent.rope.pivot().at)
  match leg {
    :go(x, y) => {
      target = Vector.of(Point { x, y })
      @target = target
      if has_reached(climber, target) { @leg += 1 }
      steer(climber, pivot, target)
    }
    :look(nest) => {
      if descent.watches[nest].is_counted() { @leg += 1 }
      steer(climber, pivot, @target else climber.at)
    }
    :clip => {
      @leg += 1
      Controls { clip: true }
    }
    :bound(run, feed) => {
      has_landed = @has_kicked and not climber.is_airborne()
      if has_landed { @leg += 1 }
      @has_kicked = not has_landed
      Controls { run, feed, kick: not has_landed }
    }
  }
}

pub fn has_reached(climber: Climber, target: Vector) -> Bool {
  (target - climber.at).length() < near_enough
}

// The warden aims off by where the present speed would carry them, so as not to overshoot.
pub fn steer(climber: Climber, hold: Point, target: Vector) -> Controls {
  pivot = Vector.of(hold)
  rope = climber.at - pivot
  across = rope.direction().turned()
  sideways = ((target - pivot).direction() * rope.length() - climber.velocity * 0.25).dot(across)
  outward = (target - pivot).length() - rope.length()
  Controls { run: toward(sideways, 12.0), feed: toward(outward, 25.0) }
}

fn toward(error: F64, slack: F64) -> Axis {
  if error > slack { 1 } else if error < -slack { -1 } else { 0 }
}
