import ./helpers { at, wardens_descent }

const bare = Cliff {
  name: "",
  advice: "",
  depth: 3000,
  par_seconds: 0,
  stake: at(1500, 0),
  nests: [],
}

fn nest_at(x: Int, y: Int) -> Nest { Nest { name: "", at: at(x, y), alarm: 200, brood: :eggs(3) } }

test "nothing goes off the face or on top of something else" {
  var draft = Draft(bare)
  expect not draft.add_nest(nest_at(190, 1000)) and not draft.add_nest(nest_at(1000, 2810))
  expect not draft.add_spur(at(2800, 1000), 150, 150) and not draft.add_anchor(at(80, 1000))
  expect draft.add_nest(nest_at(500, 1000)) and draft.add_anchor(at(2000, 2000))
  expect not draft.add_nest(nest_at(500, 1400)) and not draft.add_spur(at(850, 1000), 150, 120)
  expect not draft.add_anchor(at(2340, 2000)) and draft.add_anchor(at(2341, 2000))
  expect (draft.cliff.nests.size, draft.cliff.spurs.size, draft.cliff.anchors.size) == (1, 0, 2)
}

test "no nest or spur goes where the rope has been, though the climber never was" {
  var draft = Draft(bare)
  expect draft.go(at(1500, 2500)) and draft.go(at(2300, 2400))
  expect not draft.add_nest(nest_at(2100, 1300)) and not draft.add_spur(at(2000, 1300), 150, 150)
  expect draft.add_nest(nest_at(1200, 1300))
}

test "a swing that drags the rope over a nest is refused, unless an anchor holds it off" {
  is_clipped = each(true, false)
  var draft = Draft(bare)
  expect draft.add_nest(nest_at(1830, 800)) and draft.add_anchor(at(1500, 1300))
  expect draft.go(at(1500, 1400)) and (not is_clipped or draft.clip())
  expect draft.go(at(1900, 2600)) == is_clipped
}

test "the warden follows a draft's route to where its stand-in went" {
  var draft = Draft(bare)
  expect draft.add_spur(at(1750, 1000), 150, 150)
  expect draft.go(at(1500, 1400)) and draft.go(at(1950, 2200)) and draft.look_from(at(1950, 2200))
  expect draft.add_nest(nest_at(2300, 2200)) and draft.go(at(1900, 3050))
  descent = wardens_descent(draft.cliff)
  expect (descent.counted(), descent.flushed()) == (1, 0)
  expect draft.pivot().hold is :spur(..) and descent.rope.pivot() == draft.pivot()
  expect (descent.climber.at - draft.climber.at).length() < 30.0
}
