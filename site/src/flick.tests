// Flicking the rope out of a clip: on a bare rope, in a descent, in wild play and on the page.
import random { Rng }
import test_tabs { BrowserTab, becomes_true, css, wait }
import ./cliff { Cliff }
import ./climber { Controls }
import ./coast { cliffs }
import ./descent { Descent, is_swept, with_nests }
import ./explorer { cliff_numbered }
import ./geometry { is_within, side }
import ./helpers { at, block, cliff_known_as, clips_of, descend_to, is_taut, play, wall }
import ./nest { Nest, ticks_per_second }
import ./news
import ./playing {
  await_survey, call_warden, caption, hold, lower_to, open_game, open_game_on_phone, open_title,
  points_of, press, reach_boat, rope_end, type_number,
}
import ./rope { Rope, fresh, grazes, spurs, walk }
import ./slow_flick { margin }
import ./survey
import ./vector { Vector }
import ./warden { Warden }
import ./wild { Wild }

// On a bare rope.

test "a flick works when the rope lies exactly against a corner, or along an edge" {
  (anchor, end) = each((at(-100, 400), at(100, 800)), (at(-100, 600), at(300, 600)))
  var rope = fresh()
  walk(edit rope, [at(-200, 500)])
  expect rope.clip(0, anchor)
  walk(edit rope, [at(-200, 750), end])
  expect rope.pivot().hold == :anchor(0) and grazes(spurs[0], anchor, end)
  expect rope.flick() and is_taut(rope) and rope.path().has(at(0, 600)) and rope.end == end
}

// The rope's path, without any corner that it only touches in passing.
fn turns_of(rope: Rope) -> List<Point> {
  var turns = List<Point>()
  path = rope.path()
  for i in 1..path.size - 1 {
    if side(path[i - 1], path[i], path[i + 1]) != 0 { turns.push(path[i]) }
  }

  turns
}

test "after any walk, a flick leaves the rope just as if it had never been clipped" {
  var rope = fresh(), never_clipped = fresh(), rng = random.new(each(0..200))
  for _ in 0..100 {
    to = at(rng.between(-10, 10) * 50, rng.between(2, 24) * 50)
    if not rope.move_to(to) { continue }
    expect never_clipped.move_to(to)
    if not rope.is_clipped_to(0) {
      expect not rope.flick() and rope.clip(0, to)
    } else if rope.pivot().hold is :spur(..) {
      expect not rope.flick()
    } else if rng.chance(0.3) {
      expect rope.flick() and is_taut(rope) and turns_of(rope) == turns_of(never_clipped)
    }
  }
}

// In a descent.

// Goes down past each of a cliff's anchors, clipping it, and stops this far down.
fn clipped_on(cliff: Cliff, y: Int) -> Descent {
  var descent = Descent(cliff)
  for anchor in cliff.anchors {
    descend_to(edit descent, anchor.y)
    descent.advance(Controls { clip: true })
  }

  descend_to(edit descent, y)
  descent
}

const two_anchors = Cliff { ..wall, anchors: [at(1450, 1200), at(1500, 1800)] }

test "each flick undoes the latest clip, from out of reach, and leaves the climber in place" {
  var descent = clipped_on(two_anchors, 2600)
  end = descent.rope.end
  expect descent.offer() is none and descent.can_flick()
  descent.advance(Controls { flick: true })
  expect descent.rope.path() == [at(1500, 0), at(1450, 1200), end] and descent.can_flick()
  descent.advance(Controls { flick: true })
  expect descent.rope.path() == [at(1500, 0), end]
  expect_no_flick(descent)
}

fn expect_no_flick(descent: Descent) {
  var flicked = copy descent, left_alone = copy descent
  flicked.advance(Controls { flick: true })
  left_alone.advance(Controls {})
  expect not descent.can_flick() and flicked == left_alone
}

test "a flick does nothing at any tick of a kick, but can come with the kick or just after it" {
  var descent = clipped_on(two_anchors, 2600)
  descent.advance(Controls { kick: true, flick: true })
  expect descent.rope.pivot().hold == :anchor(0) and descent.climber.is_airborne()
  while descent.climber.is_airborne() {
    expect_no_flick(descent)
    descent.advance(Controls { flick: true })
  }

  expect descent.rope.pivot().hold == :anchor(0)
  descent.advance(Controls { flick: true })
  expect descent.rope.pivot().hold == :stake
}

test "C in the same tick overrules a flick, even with no anchor in reach" {
  var both = clipped_on(two_anchors, each(1900, 2600)), just_c = copy both
  for _ in 0..2 {
    both.advance(Controls { clip: true, flick: true })
    just_c.advance(Controls { clip: true })
    expect both == just_c
  }
}

test "a flick waits until the rope is off a spur that it caught on since the clip" {
  var descent = clipped_on(Cliff { ..wall, spurs: [block("the Ear", 1680, 1800)] }, 2600)
  play(edit descent, Controls { run: 1 }, 2s)
  expect descent.rope.pivot().hold is :spur(..)
  expect_no_flick(descent)

  while descent.rope.pivot().hold is :spur(..) { descent.advance(Controls { run: -1 }) }
  descent.advance(Controls { run: -1, flick: true })
  expect not descent.rope.is_clipped_to(0)
}

// Clips the wall's anchor, and runs out to the right far below it.
fn swung_out(cliff: Cliff) -> Descent {
  var descent = clipped_on(cliff, 2400)
  while descent.rope.end.x < 2300 { descent.advance(Controls { run: 1 }) }
  descent
}

test "the flicked rope catches on a spur that the clip had kept it from" {
  var descent = swung_out(Cliff { ..wall, spurs: [block("the Ear", 1750, 1000)] })
  descent.advance(Controls { flick: true })
  expect descent.rope.path() == [at(1500, 0), at(1650, 1100), descent.rope.end]
  expect is_taut(descent.rope) and descent.flushed() == 0
  expect survey.rope_story(descent.rope)
    == ["clipped to anchor A", "unclipped from anchor A", "caught on the Ear"]
}

test "the flicked rope comes off a spur that the clip had kept it on" {
  var descent =
    Descent(Cliff { ..wall, spurs: [block("the Ear", 1650, 600)], anchors: [at(1900, 1500)] })
  descend_to(edit descent, 1500)
  while descent.offer() is none { descent.advance(Controls { run: 1 }) }
  descent.advance(Controls { clip: true })
  descend_to(edit descent, 2800)
  while descent.rope.end.x > 1450 { descent.advance(Controls { run: -1 }) }
  descent.advance(Controls { flick: true })
  expect descent.rope.path() == [at(1500, 0), descent.rope.end]
  expect survey.rope_story(descent.rope)
    == ["caught on the Ear", "clipped to anchor A", "unclipped from anchor A", "came off the Ear"]
}

// At that nest's level, the flick takes the rope from 14.5 m across to about 19.5 m.
test "a flick sweeps all that the rope crosses, and flushes a bird there or where it comes to lie" {
  by_rope = some(nest.Culprit.rope)
  (x, culprit) = each((1250, none), (1700, by_rope), (1950, by_rope), (2080, by_rope), (2200, none))
  ledge = Nest { name: "Ledge", at: at(x, 1150), alarm: 150, brood: :eggs(3) }
  var descent = swung_out(Cliff { ..wall, nests: [ledge] })
  expect descent.flushed() == 0 and not is_swept(descent, 1700, 1150)
  descent.advance(Controls { flick: true })
  expect descent.watches[0].flush?.culprit == culprit
  expect is_swept(descent, 1700, 1150) and is_swept(descent, 1900, 1150)
  expect not is_swept(descent, 2000, 1150)
}

test "with a flick halfway through the look, Rust Streak is counted at the very same tick" {
  var left_alone = Descent(cliffs[2])
  descend_to(edit left_alone, 1620)
  left_alone.advance(Controls { clip: true })
  while left_alone.watches[2].look.size < nest.look_ticks / 2 {
    left_alone.advance(Controls { feed: if left_alone.rope.end.y < 2380 { 1 } else { 0 } })
  }

  var flicked = copy left_alone
  flicked.advance(Controls { flick: true })
  left_alone.advance(Controls {})
  play(edit flicked, Controls {}, 1s)
  play(edit left_alone, Controls {}, 1s)
  expect left_alone.rope.is_clipped_to(0) and not flicked.rope.is_clipped_to(0)
  expect flicked.watches[2].is_counted() and flicked.watches[2] == left_alone.watches[2]
}

// What the survey says of each bird that has flushed.
fn disturbances(descent: Descent) -> List<Text> {
  descent.watches.filter_map(watch => "{watch.nest.name}: {try survey.disturbance(watch)}")
}

test "on 2166, a flick across Moss Pocket flushes its bird, and costs two stars" {
  var unflicked = Descent(cliff_numbered(2166)), warden = Warden()
  while unflicked.counted() < 5 { unflicked.advance(warden.decide(unflicked)) }
  play(edit unflicked, Controls { run: -1 }, 4s)
  expect unflicked.rope.end == at(637, 4207) and unflicked.rope.pivot().hold == :anchor(1)

  var flicked = copy unflicked
  heard = news.play_tick(edit flicked, Controls { flick: true })
  expect heard.filter(item => item is :flushed(_))
    == [:flushed("Your rope flushed the bird at Moss Pocket.")]

  play(edit flicked, Controls { feed: 1 }, 20s)
  play(edit unflicked, Controls { feed: 1 }, 20s)
  expect flicked.is_over() and survey.stars(flicked) == 1
  expect disturbances(flicked) == ["Moss Pocket: Flushed by the rope at 27.7 s"]
  expect unflicked.is_over() and survey.stars(unflicked) == 3
}

test "on 2507, a flick flushes the bird that the rope crosses, and the one where it comes to lie" {
  var descent = Descent(cliff_numbered(2507)), warden = Warden()
  for _ in 0..2500 { descent.advance(warden.decide(descent)) }
  expect descent.rope.end == at(2070, 3965)
  descent.advance(Controls { flick: true })
  expect disturbances(descent).sorted()
    == ["The Loft: Flushed by the rope at 20.9 s", "The Scullery: Flushed by the rope at 20.9 s"]
}

// In wild play.

// The claims would let the rope refuse every flick, and say nothing about slack.
test "in wild play, a flick works just when it's ready, and leaves the rope taut" {
  set_time_limit(120s)
  cliff = cliff_known_as(each(2, 3, 4, 2000, 3000, 3999))
  var rng = random.new(each(0..3)), descent = Descent(cliff), warden = Warden()
  var wild = Wild { feeds: [0, 1] }, flicks = 0
  while not descent.is_over() and descent.ticks < 40 * ticks_per_second {
    controls = wild.decide(edit rng)
    is_clipped = clips_of(descent) > 0
    descent.advance(
      if is_clipped {
        Controls { ..controls, clip: descent.offer() is some(:clip(_)) }
      } else {
        warden.decide(descent)
      }
    )
    if descent.is_over() or descent.ticks % 10 != 0 { continue }

    var flicked = copy descent
    flicked.advance(Controls { flick: true })
    expect clips_of(descent) - clips_of(flicked) == (if descent.can_flick() { 1 } else { 0 })
    expect is_taut(flicked.rope) and is_within(flicked.rope.end, 0, descent.rope.end, 15)
    if descent.can_flick() { flicks += 1 }
  }

  expect flicks > 0
}

// The same descent a tick later, with birds strewn over the whole face.
fn among_birds(descent: Descent, edit rng: Rng) -> Descent {
  nests = List.filled_by(300, _ => Nest {
    name: "",
    at: at(rng.below(3000), rng.below(descent.rope.end.y + 500)),
    alarm: rng.between(100, 200),
    brood: :eggs(3),
  })

  var crowded = with_nests(descent, nests)
  crowded.advance(Controls {})
  crowded
}

// Flicks with these other controls, and counts the red rings that the rope went right over.
fn expect_fair_flick(before: Descent, controls: Controls) -> Int {
  var flicked = copy before, jumped = 0
  flicked.advance(Controls { ..controls, flick: true })
  (paths, last_path) = (slow_flick.paths_of(before.rope), flicked.rope.path().map(Vector.of))
  for i, watch in flicked.watches {
    if before.watches[i].flush is not none { continue }
    if margin(paths, watch.nest) <= 0.0 {
      expect watch.flush == nest.Flush { tick: flicked.ticks, culprit: :rope }
      if margin([last_path], watch.nest) > 0.0 { jumped += 1 }
    } else if margin([last_path], watch.nest) > 0.0 {
      expect watch.flush is none
    }
  }

  jumped
}

test "in wild play, a flick flushes just the birds that the rope comes too near on its way across" {
  set_time_limit(120s)
  cliff = each(cliffs[2], cliffs[4], cliff_numbered(2166), cliff_numbered(3000))
  var rng = random.new(1), jumped = 0
  for _ in 0..4 {
    var descent = Descent(cliff), warden = Warden()
    var wild = Wild {
      feeds: [0, 1],
      kick_chance: 0.0,
      change_chance: 0.005,
      held: Controls { feed: 1 },
    }

    while descent.rope.end.y < cliff.depth - 50 and descent.ticks < 40 * ticks_per_second {
      controls = wild.decide(edit rng)
      descent.advance(if clips_of(descent) > 0 { controls } else { warden.decide(descent) })
      if descent.ticks % 60 != 0 or not descent.can_flick() { continue }

      crowded = among_birds(descent, edit rng)
      if crowded.can_flick() {
        jumped += expect_fair_flick(crowded, Controls { ..controls, kick: rng.chance(0.3) })
      }
    }
  }

  expect jumped > 0
}

// On the page.

fn looks_ready(tab: BrowserTab, button: Str) -> Bool {
  (tab.attribute(button, "class") else "").words().list().has("ready")
}

// Goes straight down Iron Wall, clips anchor A, and stops this far down.
fn below_anchor_a(y: Int) -> BrowserTab {
  tab = open_game("Iron Wall")
  lower_to(tab, 1620)
  press(tab, ["c"])
  lower_to(tab, y)
  expect caption(tab) == "Swinging from anchor A"
  tab
}

fn story_at_the_boat(tab: BrowserTab) -> Text {
  reach_boat(tab)
  tab.texts(css(".story")).join("")
}

test "Q takes the rope out of a clip that C can't reach, and leaves the climber in place"
    with test_tabs {
  tab = below_anchor_a(2600)
  end = rope_end(tab)
  expect looks_ready(tab, "Flick") and not looks_ready(tab, "Clip")
  press(tab, [each("c", "e")])
  expect caption(tab) == "Swinging from anchor A"
  press(tab, ["q"])
  expect caption(tab) == "Swinging from the stake" and tab.count(css(".clipped")) == 0
  expect not looks_ready(tab, "Flick")
  for rope in [".rope", ".overview .line"] { expect points_of(tab, rope) == [(1500, 0), end] }
  expect tab.texts(css(".tally dd"))[1] == "0"
  expect story_at_the_boat(tab) == "The rope clipped to anchor A, unclipped from anchor A."
}

test "each press of Q undoes one clip, however long it's held" with test_tabs {
  tab = below_anchor_a(2850)
  while tab.count(css(".within-reach")) == 0 { hold(tab, "right", 50ms) }
  press(tab, ["c"])
  lower_to(tab, 3500)
  expect caption(tab) == "Swinging from anchor C"

  tab.key_down("q")
  for _ in 0..4 {
    wait(500ms)
    tab.key_repeat("q")
    expect caption(tab) == "Swinging from anchor A"
  }

  tab.key_up("q")
  press(tab, ["q"])
  expect caption(tab) == "Swinging from the stake"
  rope = points_of(tab, ".rope")
  press(tab, ["q"])
  expect points_of(tab, ".rope") == rope
  expect story_at_the_boat(tab)
    == "The rope clipped to anchor A, clipped to anchor C, unclipped from anchor C, unclipped from anchor A."
}

fn is_airborne(tab: BrowserTab) -> Bool {
  not (tab.attribute(css(".climber"), "transform") else "").ends_with("scale(1)")
}

test "Q does nothing in the air, and isn't kept for the landing" with test_tabs {
  tab = below_anchor_a(2600)
  press(tab, ["space"])
  expect is_airborne(tab) and not looks_ready(tab, "Flick")
  tab.key_down("q")
  wait(2s)
  tab.key_repeat("q")
  wait(500ms)
  expect not is_airborne(tab) and caption(tab) == "Swinging from anchor A"
  expect looks_ready(tab, "Flick")
  tab.key_up("q")
  press(tab, ["q"])
  expect caption(tab) == "Swinging from the stake"
}

// What the survey says of the nests, once these keys have been pressed halfway through the look at
// Rust Streak.
fn findings_after(keys: [Str]) -> List<Text> {
  tab = below_anchor_a(2400)
  expect tab.count(css(".look")) == 1
  press(tab, keys)
  expect tab.count(css(".look")) == 1 and tab.count(css(".clipped")) == 1 - keys.size
  wait(1s)
  reach_boat(tab)
  findings = tab.texts(css(".finding"))
  tab.close()
  findings
}

test "a flick halfway through a look doesn't put off the count" with test_tabs {
  set_time_limit(120s)
  findings = findings_after(["q"])
  expect findings[2].starts_with("6 eggs, counted at") and findings == findings_after([])
}

test "a flicked anchor can be clipped again" with test_tabs {
  tab = below_anchor_a(2400)
  press(tab, ["q"])
  tab.key_down("up")
  expect becomes_true(10s, () => tab.count(css(".within-reach")) == 1)
  tab.key_up("up")
  expect caption(tab) == "Swinging from the stake"
  press(tab, ["c"])
  expect caption(tab) == "Swinging from anchor A"
}

test "Q doesn't start the clock" with test_tabs {
  tab = open_game("Iron Wall")
  hold(tab, "q", 1s)
  expect tab.texts(css(".time dd")) == ["0.0 s"] and tab.count(css(".advice")) == 1
}

test "Q does nothing during a pause, or after it" with test_tabs {
  tab = below_anchor_a(2600)
  tab.click("Pause")
  expect tab.count(css(".flick")) == 1 and tab.count(css(".flick.ready")) == 0
  press(tab, ["q"])
  tab.key_down("q")
  tab.click("Carry on")
  tab.key_repeat("q")
  wait(500ms)
  expect caption(tab) == "Swinging from anchor A" and looks_ready(tab, "Flick")
}

// The warden's survey, with these keys pressed once anchor A is clipped, and again at the boat.
fn wardens_survey(keys: [Str]) -> List<Text> {
  tab = open_game("Iron Wall")
  tab.set_frame_rate(10)
  call_warden(tab)
  expect becomes_true(30s, () => caption(tab) == "Swinging from anchor A")
  press(tab, keys)
  await_survey(tab, limit: 30s)
  wait(1s)
  press(tab, keys)
  survey = tab.texts(css(".report"))
  tab.close()
  survey
}

test "Q does nothing to the warden, or to a survey" with test_tabs {
  set_time_limit(120s)
  survey = wardens_survey(["q"])
  expect survey.size == 1 and survey == wardens_survey([])
}

test "with C in the same tick, Q is ignored" with test_tabs {
  tab = below_anchor_a(1700)
  keys = each(["c", "q"], ["q", "c"])
  press(tab, keys)
  expect caption(tab) == "Swinging from the stake"
  press(tab, keys)
  wait(1s)
  expect caption(tab) == "Swinging from anchor A"
}

test "Flick is unready while the rope is on a spur below the clip, and ready once it's off"
    with test_tabs {
  tab = open_game("The Minster")
  lower_to(tab, 2780)
  tab.key_down("right")
  expect becomes_true(5s, () => tab.count(css(".within-reach")) == 1)
  press(tab, ["c"])
  tab.key_up("right")
  lower_to(tab, 4200)
  tab.key_down("right")
  expect becomes_true(10s, () => caption(tab) == "Swinging from the Bishop")
  press(tab, ["q"])
  expect tab.count(css(".clipped")) == 1 and not looks_ready(tab, "Flick")
  tab.key_up("right")
  hold(tab, "left", 1s)
  expect tab.count(css(".clipped")) == 1 and looks_ready(tab, "Flick")
  press(tab, ["q"])
  expect tab.count(css(".clipped")) == 0
}

test "only a cliff with anchors has a Flick button" with test_tabs {
  expect open_game("Iron Wall").is_visible("Flick")
  expect not open_game("Thrift Head").is_visible("Flick")
  tab = open_title()
  type_number(tab, "1000")
  expect tab.is_visible("Kick") and not tab.is_visible("Flick")
}

test "on a phone, a tap on Flick does what Q does" with test_tabs {
  set_time_limit(120s)
  tab = open_game_on_phone(each((390, 800), (844, 390)), cliff: "Iron Wall")
  hold(tab, "down", 5500ms)
  tab.tap("Clip")
  hold(tab, "down", 3700ms)
  wait(500ms)
  expect 2550 < rope_end(tab).1 < 2650 and looks_ready(tab, "Flick")
  tab.tap("Flick")
  expect story_at_the_boat(tab) == "The rope clipped to anchor A, unclipped from anchor A."
}
