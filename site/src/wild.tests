// Random play on the real cliffs. The wild play of flicks and hauls is with their other tests.
import fnv
import random { Rng }
import ./cliff { Cliff }
import ./climber { Axis, Controls }
import ./descent { Descent }
import ./helpers { cliff_known_as, is_taut, play }
import ./nest { ticks_per_second }
import ./survey
import ./warden { Warden }

// A player who holds random controls for a while. A feed that's listed twice is twice as likely.
pub data Wild {
  feeds: List<Axis>,
  kick_chance: F64 = 0.2,
  change_chance: F64 = 0.01,
  held: Controls = Controls {},
}

// The controls for the next tick.
pub fn Wild.decide(edit self, edit rng: Rng) -> Controls {
  if rng.chance(@change_chance) {
    @held = Controls {
      run: rng.between(-1, 1),
      feed: @feeds[rng.below(@feeds.size)],
      kick: rng.chance(@kick_chance),
    }
  }

  @held
}

// The rope's own checks would stop the climber dead if the wrapping or the physics slipped.
test "in wild play, the rope never refuses a step, and the climber stays on the cliff" {
  cliff = cliff_known_as(each(0, 1, 2, 3, 4, 1004, 2417, 3000, 3999))
  var rng = random.new(each(0..6)), descent = Descent(cliff)
  var wild = Wild { feeds: [-1, 0, 1, 1, 1], kick_chance: 0.3 }
  for _ in 0..90 * ticks_per_second {
    if descent.is_over() { break }
    controls = wild.decide(edit rng)
    if descent.offer() is not none and rng.chance(0.02) { descent.advance(Controls { clip: true }) }
    var unchecked = copy descent.climber
    unchecked.step(controls, descent.rope.pivot(), cliff.spurs)
    descent.advance(controls)
    expect descent.rope.end == unchecked.at.rounded()
    expect 0 < descent.rope.end.x < 3000 and descent.rope.end.y > 0
    expect descent.climber.velocity.length() < 2500.0
  }
}

// Wild play from the top seldom meets an anchor, so this starts where the warden clips one. The
// claims would let the rope refuse every clip.
test "in wild play round an anchor, whatever is offered works, and the rope stays taut" {
  cliff = cliff_known_as(each(2, 3, 4, 2000, 3000, 3999))
  var rng = random.new(each(0..6)), descent = Descent(cliff), warden = Warden()
  var clips_to_go = 1 + rng.below(cliff.route.count(leg => leg == :clip))
  while clips_to_go > 0 {
    controls = warden.decide(descent)
    if controls.clip { clips_to_go -= 1 }
    descent.advance(controls)
  }

  var wild = Wild { feeds: [-1, 0, 1], change_chance: 0.02 }, presses = 0
  for _ in 0..40 * ticks_per_second {
    if descent.is_over() { break }
    controls = wild.decide(edit rng)
    offer = if rng.chance(0.05) { descent.offer() } else { none }
    var unchecked = copy descent.climber
    unchecked.step(controls, descent.rope.pivot(), cliff.spurs)
    descent.advance(Controls { ..controls, clip: offer is not none })
    match offer {
      some(:clip(anchor)) => expect descent.rope.is_clipped_to(anchor)
      some(:unclip(anchor)) => expect not descent.rope.is_clipped_to(anchor)
      none => expect descent.rope.end == unchecked.at.rounded()
    }

    if offer is not none { presses += 1 }
    expect is_taut(descent.rope)
  }

  expect presses > 0
}

// Follows the warden for a while, clips and all, and then plays wildly, stopping short of the boat.
pub fn astray(cliff: Cliff, seed: Int) -> Descent {
  var rng = random.new(seed), descent = Descent(cliff), warden = Warden()
  var wild = Wild { feeds: [-1, 0, 1, 1, 1, 1] }
  guided = rng.below(15 * ticks_per_second)
  for tick in 0..guided + 15 * ticks_per_second {
    if descent.rope.end.y > cliff.depth - 600 { break }
    controls = wild.decide(edit rng)
    descent.advance(if tick < guided { warden.decide(descent) } else { controls })
  }

  descent
}

// Running is for getting off the top of a spur.
test "from anywhere, paying out and running from side to side leads to the boat" {
  set_time_limit(120s)
  var descent = astray(cliff_known_as(each(1, 2, 3, 4, 1004, 2417, 3999)), each(0..30))
  for turn in 0..20 {
    play(edit descent, Controls { feed: 1, run: if turn % 2 == 0 { 1 } else { -1 } }, 2s)
  }

  expect descent.is_over()
}

// The warden and a wild player take turns, a second at a time. The player presses C whether or not
// there's an anchor in reach. The fingerprint below rests on these very draws, so this isn't a
// Wild.
fn shared_descent(cliff: Cliff, seed: Int) -> Descent {
  var rng = random.new(seed), descent = Descent(cliff), warden = Warden()
  for second in 0..40 {
    (run, feed, kick) = (rng.below(3) - 1, rng.below(3) - 1, rng.below(5) == 0)
    for _ in 0..ticks_per_second {
      wild = Controls { run, feed, kick, clip: rng.below(40) == 0 }
      descent.advance(if second % 3 == 2 { wild } else { warden.decide(descent) })
    }
  }

  descent
}

// The fingerprint was taken before there were flicks.
test "a descent with no flick goes exactly as it always has" {
  set_time_limit(120s)
  var fingerprint = fnv.hash_32(""), stories = List<Text>()
  for id in [0, 1, 2, 3, 4, 2000, 2417, 3000, 3999] {
    for seed in 0..4 {
      descent = shared_descent(cliff_known_as(id), seed)
      story = survey.rope_story(descent.rope)
      var text = "{descent.ticks} {descent.sweep.square_meters()} {story.join(", ")}"
      for point in descent.trail + descent.rope.path() { text.add(" {point.x},{point.y}") }
      for watch in descent.watches {
        text.add(" {survey.finding(watch)} {survey.disturbance(watch) else "Calm"}")
      }

      fingerprint = fnv.hash_32(text, earlier: fingerprint)
      stories.append(story)
    }
  }

  for words in ["caught on", "came off", "clipped to", "unclipped from"] {
    expect stories.any(part => part.starts_with(words))
  }

  expect fingerprint == 770_606_216
}
