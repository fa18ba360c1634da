import test_tabs { wait }
import ./helpers { at, block }
import ./playing { hold, open_game, rope_end }

const pivot = Bend { at: at(1500, 0), hold: :stake }

pub fn hanging(degrees: F64, length: F64 = 1000.0) -> Climber {
  angle = degrees.to_radians()
  Climber { at: Vector.of(pivot.at) + Vector { x: angle.sin(), y: angle.cos() } * length }
}

pub fn after(
  take climber: Climber,
  controls: Controls,
  seconds: Int,
  spurs: [Spur] = [],
) -> Climber {
  for _ in 0..seconds * ticks_per_second { climber.step(controls, pivot, spurs) }
  climber
}

fn degrees_of(climber: Climber) -> F64 { (climber.at.x - 1500.0).atan2(climber.at.y).to_degrees() }

test "paying out lowers the climber" {
  expect after(hanging(0.0), Controls { feed: 1 }, 4).at.y.is_near(2010.0, 10.0)
}

test "boots hold a small angle, and slip back from a large one" {
  expect degrees_of(after(hanging(20.0), Controls {}, 5)).is_near(20.0, 0.01)
  expect degrees_of(after(hanging(45.0), Controls {}, 20)).is_near(24.0, 1.0)
}

test "running leans the rope out to 50 degrees, and doesn't stretch it" {
  climber = after(hanging(0.0), Controls { run: -1 }, 30)
  expect degrees_of(climber).is_near(-50.0, 1.0)
  expect (climber.at - Vector.of(pivot.at)).length().is_near(1000.0, 0.01)
}

test "a kick lets go of the face, so the climber swings back, and lands within two seconds" {
  var climber = hanging(20.0)
  climber.step(Controls { kick: true }, pivot, [])
  expect after(climber, Controls {}, 1).out.is_near(345.0, 10.0)
  landed = after(climber, Controls {}, 2)
  expect not landed.is_airborne() and degrees_of(landed) < 0.0
}

test "the climber comes to rest on top of a spur" {
  climber = after(hanging(0.0), Controls { feed: 1 }, 5, spurs: [block("", 1500, 1500)])
  expect climber.at.rounded() == at(1500, 1345)
}

test "rope runs out by itself within 80 cm of the stake or a clip, but not of a spur's corner" {
  (held_by, is_fixed) = each((Hold.stake, true), (Hold.anchor(0), true), (Hold.spur(0, 1), false))
  length = each(79.9, 80.0)
  var climber = hanging(0.0, length: length)
  climber.step(Controls {}, Bend { ..pivot, hold: held_by }, [])
  expect (climber.at.y > length) == (is_fixed and length < 80.0)
}

test "a climber who clips from 40 cm away comes to rest 80 to 90 cm below the anchor"
    with test_tabs {
  tab = open_game("Iron Wall")
  hold(tab, "down", 5500ms)
  wait(1s)
  (x, y) = rope_end(tab)
  expect F64(x - 1480).hypot(F64(y - 1650)).is_near(40.0, 5.0)
  tab.press("c")
  wait(2s)
  rest = rope_end(tab)
  expect (rest.0 - 1480).abs() <= 5 and 80 <= rest.1 - 1650 <= 90
  wait(1s)
  expect rope_end(tab).1 == rest.1
}
