// The rope runs from a stake at the top, round a stack of bends, to the climber at its end.
import ./geometry { Distance, Point, Span }
import ./spur { Spur }
import ./wrapping { Bend, Hold, Plan }

pub type Change = made(Bend) | undone(Bend)

pub type Rope {
  pub readonly spurs: List<Spur>,
  pub readonly bends: List<Bend>,
  pub readonly end: Point,
  pub readonly log: List<Change>,
}
  claim @bends.size >= 1 and @bends[0].hold == :stake
  // Rule 1 in README.md. No point of the rope is ever inside a spur.
  claim is_clear(@spurs, @bends, @end)
  // Rule 2. Whatever the rope came off was the last thing that it had caught on and was still on.
  claim replayed(@log) == some(@bends)
  // Whatever is done to the rope, it can't jump a spur or forget what has happened to it.
  claim every pub method { @is_led_from(old self) }

// This is the same rope as the earlier one, with at most one straight step taken in the open. It
// goes round each spur just as its end has.
pub spec fn Rope.is_led_from(self, earlier: Rope) -> Bool {
  @spurs == earlier.spurs
    and @bends[0] == earlier.bends[0]
    and continues(@log, earlier.log)
    and every spur in @spurs {
      (@end == earlier.end or not spur.is_entered(earlier.end, @end))
        and winding(spur, @bends, @end)
          == winding(spur, earlier.bends, earlier.end) + spur.crossing(earlier.end, @end)
    }
}

// The stake, and then each anchor that's clipped, in order.
pub spec fn Rope.fixings(self) -> [Bend] { @bends.filter(is_fixing) }

fn is_fixing(bend: Bend) -> Bool { bend.hold is not :spur(..) }

// Each of the earlier rope's fixings still holds, and so does everything above it. The one that's
// `released` is let off.
pub spec fn Rope.is_held_like(self, earlier: Rope, released: Hold?) -> Bool {
  every i, bend in earlier.bends {
    if is_fixing(bend) and released != some(bend.hold) {
      i < @bends.size and every above in 0..=i { @bends[above] == earlier.bends[above] }
    }
  }
}

// The bends that a log leaves, or none if it ever undoes any but the latest.
spec fn replayed(log: [Change]) -> [Bend]? {
  change = log.last() else return []
  bends = try replayed(log[..log.size - 1])
  match change {
    :made(bend) => bends + [bend]
    :undone(bend) => if bends.last() == some(bend) { bends[..bends.size - 1] } else { none }
  }
}

// A log is only ever added to.
spec fn continues(log: [Change], earlier: [Change]) -> Bool {
  earlier.size <= log.size and every i, change in earlier { log[i] == change }
}

spec fn is_clear(spurs: [Spur], bends: [Bend], end: Point) -> Bool {
  every i in 0..bends.size {
    every spur in spurs { not spur.is_entered(bends[i].at, point_after(bends, i, end)) }
  }
}

fn point_after(bends: [Bend], index: Size, end: Point) -> Point {
  if index + 1 < bends.size { bends[index + 1].at } else { end }
}

// This is none if a spur is in the way.
pub fn Rope.hung(spurs: [Spur], stake: Point, end: Point) -> Rope? {
  claim if result is some(rope) {
    rope.spurs == spurs and rope.bends == [Bend { at: stake, hold: :stake }] and rope.end == end
  }

  if not spurs.all(spur => spur.is_cleared(stake, end)) { return none }
  bend = Bend { at: stake, hold: :stake }
  Rope { spurs, bends: [bend], end, log: [:made(bend)] }
}

// The center of the next swing.
pub fn Rope.pivot(self) -> Bend { @bends[@bends.size - 1] }

pub spec fn Rope.points(self) -> [Point] { @bends.map(bend => bend.at) + [@end] }

pub fn Rope.path(self) -> List<Point> {
  claim result == @points()

  @bends.map(bend => bend.at) + [@end]
}

// The whole rope, while its end is `out` from the face. A kick lifts only the last length.
pub fn Rope.spans(self, out: Distance) -> List<Span> {
  claim result.size == @bends.size
  claim every i, span in result { span.from == @bends[i].at }
  claim every i in 1..result.size {
    result[i - 1].to == result[i].from and result[i - 1].out == 0
  }

  claim result.last() == some(Span { from: @pivot().at, to: @end, out })

  List.filled_by(@bends.size, i => Span {
    from: @bends[i].at,
    to: point_after(@bends, i, @end),
    out: if i + 1 == @bends.size { out } else { 0 },
  })
}

// Moves the end in a straight line. If that's refused, as it is through rock, nothing changes.
pub fn Rope.move_to(edit self, to: Point) -> Bool {
  claim if result { @end == to } else { identical(self, old self) }
  claim if result {
    every spur in @spurs { not spur.is_entered(old @end, to) }
  }

  // Moving never takes the rope off the stake or out of an anchor, and never clips one.
  claim @fixings() == (old self).fixings() and @is_held_like(old self, none)

  // An end that's exactly on a corner is on neither side of it, so it could wrap either way.
  step = Span { from: @end, to }
  if @spurs.any(spur => spur.corners.any(corner => step.comes_within(corner, 0))) { return false }

  plan = wrapping.plan(@spurs, @bends, @end, to)
  if plan.unwraps >= @bends.size { return false }
  if not @bends[@bends.size - plan.unwraps..].all(bend => bend.hold is :spur(..)) { return false }
  @follow(plan, to)
}

pub fn Rope.is_clipped_to(self, anchor: Size) -> Bool {
  @bends.any(bend => bend.hold == :anchor(anchor))
}

// The climber reaches over with the rope, clips it, and leans back. It can catch on a spur on the
// way.
pub fn Rope.clip(edit self, anchor: Size, at: Point) -> Bool {
  claim if result {
    @fixings() == (old self).fixings() + [Bend { at, hold: :anchor(anchor) }]
  } else {
    identical(self, old self)
  }

  claim @end == old @end and @is_held_like(old self, none)
  claim if old @is_clipped_to(anchor) { not result }

  if @is_clipped_to(anchor) { return false }
  var trial = self
  clipping = Plan { wraps: [Bend { at, hold: :anchor(anchor) }] }
  if not (trial.move_to(at) and trial.follow(clipping, at) and trial.move_to(@end)) { return false }
  self = trial
  true
}

// Like a spur, an anchor only lets go once the rope is off everything after it.
pub fn Rope.unclip(edit self, anchor: Size, at: Point) -> Bool {
  spec latest = (old self).fixings().last()
  claim if result {
    latest is some(bend)
      and bend.hold == :anchor(anchor)
      and @fixings() + [bend] == (old self).fixings()
  } else {
    identical(self, old self)
  }

  claim @end == old @end and @is_held_like(old self, some(:anchor(anchor)))

  var trial = self
  if not trial.move_to(at) or trial.bends.size < 2 { return false }
  if trial.pivot().hold != :anchor(anchor) { return false }
  if not (trial.follow(Plan { unwraps: 1 }, at) and trial.move_to(@end)) { return false }
  self = trial
  true
}

// Unclips the anchor that the rope is swinging from. A long rope may lie exactly against a corner,
// and no step may go over one, so then the climber leans a centimeter away for a moment.
pub fn Rope.flick(edit self) -> Bool {
  spec latest = old @pivot()
  claim if result {
    latest.hold is :anchor(_) and @fixings() + [latest] == (old self).fixings()
  } else {
    identical(self, old self)
  }

  claim @end == old @end and @is_held_like(old self, some(latest.hold))

  clip = @pivot()
  :anchor(anchor) = clip.hold else return false
  for (across, down) in [(0, 0), (1, 0), (-1, 0), (0, 1), (0, -1)] {
    var trial = self
    if not trial.move_to(Point { x: @end.x + across, y: @end.y + down }) { continue }
    if not (trial.unclip(anchor, clip.at) and trial.move_to(@end)) { continue }
    self = trial
    return true
  }

  false
}

fn Rope.follow(edit self, plan: Plan, to: Point) -> Bool {
  require plan.unwraps < @bends.size
  claim if result { @end == to } else { identical(self, old self) }
  claim @spurs == old @spurs and continues(@log, old @log)
  claim if result {
    @bends == (old @bends)[..(old @bends).size - plan.unwraps] + plan.wraps
  }

  claim if result {
    every spur in @spurs {
      not spur.is_entered(old @end, to)
        and winding(spur, @bends, to)
          == winding(spur, old @bends, old @end) + spur.crossing(old @end, to)
    }
  }

  bends = @bends[..@bends.size - plan.unwraps] + plan.wraps
  if not clears_all(@spurs, bends, to) { return false }
  if not @spurs.all(spur => spur.is_cleared(@end, to)) { return false }
  if not @spurs.all(
    spur => winding(spur, bends, to) == winding(spur, @bends, @end) + spur.crossing(@end, to)
  ) {
    return false
  }

  restack(edit @bends, edit @log, plan)
  @end = to
  true
}

fn restack(edit bends: List<Bend>, edit log: List<Change>, plan: Plan) {
  proved require plan.unwraps < bends.size and replayed(log) == some(bends)
  claim bends == (old bends)[..(old bends).size - plan.unwraps] + plan.wraps
  claim replayed(log) == some(bends) and continues(log, old log)

  for done in 0..plan.unwraps {
    invariant bends == (old bends)[..(old bends).size - done] and replayed(log) == some(bends)

    log.push(:undone(bends.pop() else panic("the stake is never undone")))
  }

  for bend in plan.wraps {
    bends.push(bend)
    log.push(:made(bend))
  }
}

fn clears_all(spurs: [Spur], bends: [Bend], end: Point) -> Bool {
  claim if result { is_clear(spurs, bends, end) }

  for i, bend in bends {
    if not spurs.all(spur => spur.is_cleared(bend.at, point_after(bends, i, end))) { return false }
  }

  true
}

// How many times a rope passes under a spur to the right, less how many times it does to the left.
fn winding(spur: Spur, bends: [Bend], end: Point) -> Int {
  claim result
    == range_list(0, bends.size).sum(i => spur.crossing(bends[i].at, point_after(bends, i, end)))

  var total = 0
  for i, bend in bends { total += spur.crossing(bend.at, point_after(bends, i, end)) }

  total
}
