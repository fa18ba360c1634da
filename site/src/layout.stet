// Makes up a cliff's layout, and the warden's way down it, a pitch at a time.
//
// Every draw of a random number here decides what all the later ones are used for. So almost any
// change to this file changes the cliffs that people have starred and shared.
import random { Rng }
import ./cliff { Cliff }
import ./climber { face_width }
import ./draft { Draft, spur_room }
import ./geometry { Point, Span, is_within }
import ./nest { Brood, Nest, sight }
import ./uncharted { Grade }
import ./vector { Vector }

// How much of everything a cliff is to have.
pub data Order { grade: Grade, depth: Size, nests: Size, spurs: Size, anchors: Size }

// A pitch is the way down to the next nest, which may take in a new hold.
type Pitch = open | round_a_spur | from_an_anchor

// Boots hold without running on a rope that's this long, and within this percentage of plumb.
const shortest_stance = 550
const steepest_stance = 38

const tries_per_pitch = 8
const tries_per_place = 24

// `Rng.below` is promised to give the same numbers in every release of Stet, and `between` isn't.
fn pick(edit rng: Rng, low: Int, high: Int) -> Int { low + rng.below(high - low + 1) }

fn pick_side(edit rng: Rng) -> Int { 2 * rng.below(2) - 1 }

pub fn Order.drawn(grade: Grade, edit rng: Rng) -> Order {
  Order {
    grade,
    depth: 100 * pick(edit rng, grade.meters.0, grade.meters.1),
    nests: pick(edit rng, grade.nests.0, grade.nests.1),
    spurs: pick(edit rng, grade.spurs.0, grade.spurs.1),
    anchors: pick(edit rng, grade.anchors.0, grade.anchors.1),
  }
}

// The cliff has no names, advice or par yet. This is none if the draft came to a dead end, or to
// too plain a puzzle.
pub fn propose(order: Order, edit rng: Rng) -> Cliff? {
  stake = Point { x: pick(edit rng, 450, face_width - 450), y: 0 }
  var draft =
    Draft(Cliff { name: "", advice: "", depth: order.depth, par_seconds: 0, stake, nests: [] })
  pitches = choose_pitches(order, edit rng)
  levels = choose_levels(pitches, order.depth, edit rng)
  for i, pitch in pitches {
    if not add_pitch(edit draft, pitch, levels[i], edit rng) { return none }
  }

  if not draft.go(way_to_boat(draft)) { return none }

  if not draft.cliff.nests.any(nest => is_out_of_line(nest, stake)) { return none }
  if order.grade != :easy and not holds_matter(draft) { return none }
  if not add_spares(edit draft, order, edit rng) { return none }
  Cliff { ..draft.cliff, anchors: draft.cliff.anchors.sorted_by(anchor => anchor.y) }
}

// Whether a nest can't be seen from anywhere straight below the stake.
pub fn is_out_of_line(nest: Nest, stake: Point) -> Bool {
  (nest.at.x - stake.x).abs() > nest.alarm + sight
}

// Whether a rope straight from the stake would have gone well inside a red ring.
fn holds_matter(draft: Draft) -> Bool {
  draft.swept.any(span => {
    straight = Span { from: draft.cliff.stake, to: span.to }
    draft.cliff.nests.any(nest => straight.comes_within(nest.at, nest.alarm - 50))
  })
}

// A hold is for keeping the rope off a nest above it, so the first pitch has none.
fn choose_pitches(order: Order, edit rng: Rng) -> List<Pitch> {
  var spare = List.filled(min(order.spurs, 2), Pitch.round_a_spur)
    + List.filled(min(order.anchors, 2), Pitch.from_an_anchor)
  rng.shuffle(edit spare)
  var pitches: List<Pitch> = match order.grade {
    :easy => spare[..min(rng.below(2), spare.size)]
    :stiff => spare[..min(pick(edit rng, 1, 2), spare.size)]
    :severe => [Pitch.round_a_spur, Pitch.from_an_anchor]
  }

  if order.grade == :severe and rng.below(3) > 0 {
    pitches.push(
      if order.anchors > 1 and rng.below(2) == 0 { :from_an_anchor } else { :round_a_spur }
    )
  }

  pitches.grow_by(order.nests - 1 - pitches.size, :open)
  rng.shuffle(edit pitches)
  pitches.insert(0, :open)
  pitches
}

// How far down each pitch ends. Each gets the least that it needs, and a share of the rest.
fn choose_levels(pitches: [Pitch], depth: Int, edit rng: Rng) -> List<Int> {
  var level = 400, levels = List<Int>()
  shares = pitches.map(_ => pick(edit rng, 1, 4))
  rest = depth - pick(edit rng, 350, 600) - level - pitches.sum(least_height)
  for i, pitch in pitches {
    level += least_height(pitch) + rest * shares[i] / shares.sum()
    levels.push(level)
  }

  levels
}

table least_height(pitch: Pitch) -> Int {
  :open           => 250
  :round_a_spur   => 950
  :from_an_anchor => 850
}

fn add_pitch(edit draft: Draft, pitch: Pitch, level: Int, edit rng: Rng) -> Bool {
  for _ in 0..tries_per_pitch {
    var trial = draft
    found = match pitch {
      :open => choose_stance(trial, level, edit rng)
      :round_a_spur => pass_a_spur(edit trial, level, edit rng)
      :from_an_anchor => clip_an_anchor(edit trial, level, edit rng)
    }

    stance = found else continue
    if not (trial.go(stance) and trial.look_from(stance) and can_stand(trial.pivot().at, stance)) {
      continue
    }

    if pitch == :round_a_spur and not is_on_latest_spur(trial) { continue }
    if not add_nest_in_sight(edit trial, edit rng) { continue }
    draft = trial
    return true
  }

  false
}

fn can_stand(pivot: Point, at: Point) -> Bool {
  drop = at.y - pivot.y
  drop >= shortest_stance and (at.x - pivot.x).abs() * 100 <= drop * steepest_stance
}

fn is_on_latest_spur(draft: Draft) -> Bool {
  draft.pivot().hold is :spur(index, _) and index == draft.cliff.spurs.size - 1
}

// A place at this level to swing to, without the rope's lying on a nest.
fn choose_stance(draft: Draft, level: Int, edit rng: Rng) -> Point? {
  pivot = draft.pivot().at
  for _ in 0..tries_per_place {
    at = hanging_from(pivot, level, pick(edit rng, -steepest_stance, steepest_stance))
    if is_well_on_face(at) and draft.is_quiet(Span { from: pivot, to: at }) { return at }
  }

  none
}

// After the last nest, the warden just pays out rope.
fn way_to_boat(draft: Draft) -> Point {
  (pivot, at) = (draft.pivot().at, draft.climber.at.rounded())
  end = in_line(pivot, at, draft.cliff.depth + 50)
  Point { x: end.x.clamp(100, face_width - 100), y: end.y }
}

// Where a rope from the pivot through a lower point is at this level.
fn in_line(pivot: Point, through: Point, level: Int) -> Point {
  Point { x: pivot.x + (through.x - pivot.x) * (level - pivot.y) / (through.y - pivot.y), y: level }
}

fn hanging_from(pivot: Point, level: Int, slope: Int) -> Point {
  Point { x: pivot.x + (level - pivot.y) * slope / 100, y: level }
}

fn is_well_on_face(at: Point) -> Bool { 200 <= at.x <= face_width - 200 }

// Each of these two takes the stand-in past a new hold, and gives a stance below it.
fn clip_an_anchor(edit draft: Draft, level: Int, edit rng: Rng) -> Point? {
  // The climber clips from just below the anchor, and so is hanging from it at once.
  below = try choose_stance(draft, level - shortest_stance - pick(edit rng, 0, 150), edit rng)
  if not draft.add_anchor(Point { x: below.x, y: below.y - 90 }) { return none }
  if not (draft.go(below) and draft.clip()) { return none }
  choose_stance(draft, level, edit rng)
}

fn pass_a_spur(edit draft: Draft, level: Int, edit rng: Rng) -> Point? {
  (half_width, half_height) = (pick(edit rng, 140, 210), pick(edit rng, 130, 190))
  (pivot, side) = (draft.pivot().at, pick_side(edit rng))
  y = level - shortest_stance - pick(edit rng, 50, 200)
  below = try choose_stance(draft, y + half_height + spur_room, edit rng)
  gap = max(half_width, half_height) + spur_room + 20
  center = Point { x: in_line(pivot, below, y).x + side * gap, y }
  stance = hanging_from(
    Point { x: center.x - side * half_width, y },
    level,
    side * pick(edit rng, 15, steepest_stance - 5),
  )

  if not (is_well_on_face(stance) and draft.add_spur(center, half_width, half_height)) {
    return none
  }

  if draft.go(below) { stance } else { none }
}

// The nest is toward the middle of what can be seen, and more beside the climber than below.
fn add_nest_in_sight(edit draft: Draft, edit rng: Rng) -> Bool {
  for _ in 0..tries_per_place {
    alarm = 10 * pick(edit rng, 17, 24)
    way = Vector { x: F64(pick_side(edit rng) * 100), y: F64(pick(edit rng, -70, 70)) }
    at = (draft.climber.at + way.direction() * F64(alarm + pick(edit rng, 120, 170))).rounded()
    brood: Brood = if rng.below(5) < 3 {
      :eggs(pick(edit rng, 3, 6))
    } else {
      :chicks(pick(edit rng, 2, 5))
    }

    if draft.add_nest(Nest { name: "", at, alarm, brood }) { return true }
  }

  false
}

// The spurs and anchors that the warden has no use for go near the way down, so as not to give it
// away.
fn add_spares(edit draft: Draft, order: Order, edit rng: Rng) -> Bool {
  for _ in 0..4 * tries_per_place {
    near = draft.swept[rng.below(draft.swept.size)].to
    at = Point { x: near.x + pick(edit rng, -1100, 1100), y: near.y }
    if not (700 <= at.y <= order.depth - 600) { continue }
    if draft.cliff.spurs.size < order.spurs {
      _ = draft.add_spur(at, pick(edit rng, 140, 210), pick(edit rng, 130, 190))
    } else if draft.cliff.anchors.size < order.anchors {
      _ = draft.add_anchor(at)
    }
  }

  draft.cliff.spurs.size == order.spurs and draft.cliff.anchors.size == order.anchors
}
