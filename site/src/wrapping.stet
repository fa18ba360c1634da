// Works out what the rope does when its end takes one straight step. This only proposes. The Rope
// checks each plan before it follows it.
import ./geometry { Point, side }
import ./spur { Spur }

// What holds the rope at a bend. Spurs and anchors are known by their place in the cliff's lists.
// A turn is 1 where the rope bends clockwise, and -1 where it bends the other way.
pub type Hold = stake | anchor(index: Size) | spur(index: Size, turn: Int)
pub data Bend { at: Point, hold: Hold }

// The rope comes off its last few bends, and then makes some new ones.
pub data Plan { unwraps: Size = 0, wraps: List<Bend> = [] }

// The rope's free length turns about its pivot like the hand of a clock. Just now it lies along the
// line from `behind` to `ahead`, and it has to turn until it reaches `to`.
data Swing { pivot: Point, behind: Point, ahead: Point, from: Point, to: Point, turn: Int }

pub fn plan(spurs: [Spur], bends: [Bend], from: Point, to: Point) -> Plan {
  require bends.size >= 1
  claim every bend in result.wraps { bend.hold is :spur(..) }

  var last = bends.size - 1, found = Plan {}
  pivot = bends[last].at
  turn = side(pivot, from, to).clamp(-1, 1)
  if turn == 0 { return found }

  var swing = Swing { pivot, behind: pivot, ahead: from, from, to, turn }
  while last > 0 and swing.comes_off(spurs, bends[last - 1].at, bends[last]) {
    found.unwraps += 1
    last -= 1
    swing = Swing { ..swing, pivot: bends[last].at, behind: bends[last].at, ahead: swing.pivot }
  }

  while swing.first_catch(spurs) is some(bend) {
    found.wraps.push(bend)
    swing = Swing { ..swing, pivot: bend.at, behind: swing.pivot, ahead: bend.at }
  }

  found
}

// The rope comes off a corner when it straightens there, unless it catches on another one first.
fn Swing.comes_off(self, spurs: [Spur], previous: Point, bend: Bend) -> Bool {
  :spur(_, wrapped) = bend.hold else return false
  if wrapped == @turn or side(previous, bend.at, @to) * @turn <= 0 { return false }
  caught = @first_catch(spurs) else return true
  side(previous, bend.at, caught.at) * @turn >= 0
}

fn Swing.first_catch(self, spurs: [Spur]) -> Bend? {
  claim if result is some(bend) { bend.hold is :spur(..) }

  var first: Bend? = none
  for index, spur in spurs {
    for corner in spur.corners {
      if not @catches_on(spur, corner) { continue }
      if first is some(other) and not @meets_sooner(corner, other.at) { continue }
      first = Bend { at: corner, hold: :spur(index, @turn) }
    }
  }

  first
}

// A corner catches the rope if it's in the wedge that's still to be swept, with its rock ahead.
fn Swing.catches_on(self, spur: Spur, corner: Point) -> Bool {
  side(@behind, @ahead, corner) * @turn >= 0
    and side(@pivot, corner, @to) * @turn > 0
    and side(@from, @to, corner) * @turn > 0
    and side(@pivot, corner, spur.center) * @turn > 0
}

// Of two corners in line, the rope is taken to meet the one that's nearer to the pivot first.
fn Swing.meets_sooner(self, corner: Point, other: Point) -> Bool {
  order = side(@pivot, corner, other) * @turn
  order > 0 or (order == 0 and @reach_to(corner) < @reach_to(other))
}

fn Swing.reach_to(self, corner: Point) -> Int {
  (corner.x - @pivot.x).abs() + (corner.y - @pivot.y).abs()
}
