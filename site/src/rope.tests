import random
import ./geometry { Cm, side }
import ./helpers { at, block, is_taut }

// The corners of these are in line with one another and with the stake, so ties are common.
pub const spurs: List<Spur> = [
  block("first", 100, 500),
  block("second", -300, 900),
  block("third", 300, 900),
]

pub fn fresh() -> Rope {
  Rope.hung(spurs, at(0, 0), at(0, 100)) else panic("the way is clear")
}

pub fn walk(edit rope: Rope, points: [Point]) {
  for point in points { expect rope.move_to(point) }
}

test "the rope catches on a spur's corners in turn, and comes off them in reverse" {
  var rope = fresh()
  walk(edit rope, [at(-100, 700), at(500, 700), at(500, 300)])
  expect rope.path() == [at(0, 0), at(0, 400), at(0, 600), at(200, 600), at(500, 300)]

  walk(edit rope, [at(500, 700), at(-100, 700)])
  expect rope.path() == [at(0, 0), at(-100, 700)]
  (a, b, c) = (bend_at(0, 400), bend_at(0, 600), bend_at(200, 600))
  expect rope.log[1..] == [:made(a), :made(b), :made(c), :undone(c), :undone(b), :undone(a)]
}

fn bend_at(x: Cm, y: Cm) -> Bend { Bend { at: at(x, y), hold: :spur(0, -1) } }

test "one step can take the rope off one spur and onto another" {
  var rope = fresh()
  walk(edit rope, [at(-100, 700), at(100, 1500)])
  expect rope.pivot().at == at(0, 600)
  walk(edit rope, [at(-900, 1500)])
  expect rope.path() == [at(0, 0), at(-200, 1000), at(-900, 1500)]
}

test "a step into a spur or through one is refused" {
  var rope = fresh()
  walk(edit rope, [at(100, 300)])
  expect not rope.move_to(at(100, 500)) and not rope.move_to(at(100, 700))
  expect rope.path() == [at(0, 0), at(100, 300)]
}

test "a step exactly over a corner is refused" {
  var rope = fresh()
  walk(edit rope, [at(-50, 150), at(50, 1150), at(250, 1050)])
  expect not rope.move_to(at(150, 950))
}

test "a rope can be wound twice round a spur" {
  var rope = fresh()
  lap = [at(-100, 300), at(-100, 700), at(300, 700), at(300, 300)]
  walk(edit rope, lap)
  walk(edit rope, lap)
  expect winding(spurs[0], rope.bends, rope.end) == 2
  expect rope.bends.size == 8
}

test "a clipped anchor is the center of the swing, on either side" {
  var rope = fresh()
  walk(edit rope, [at(-500, 300)])
  expect rope.clip(0, at(-550, 350))
  walk(edit rope, [at(-900, 600), at(-300, 600)])
  expect rope.path() == [at(0, 0), at(-550, 350), at(-300, 600)]
  expect not rope.clip(0, at(-550, 350))
}

test "anchors come off in reverse order" {
  var rope = fresh()
  walk(edit rope, [at(-500, 300)])
  expect rope.clip(0, at(-550, 350)) and rope.clip(1, at(-500, 400))
  expect not rope.unclip(0, at(-550, 350))
  expect rope.unclip(1, at(-500, 400)) and rope.unclip(0, at(-550, 350))
  expect not rope.unclip(0, at(-550, 350))
  expect rope.path() == [at(0, 0), at(-500, 300)]
}

test "a clip keeps the rope on the spurs above it, until it's unclipped" {
  var rope = fresh()
  walk(edit rope, [at(-100, 700), at(500, 700)])
  expect rope.clip(0, at(500, 650))
  walk(edit rope, [at(-100, 700)])
  expect rope.path() == [at(0, 0), at(0, 400), at(0, 600), at(500, 650), at(-100, 700)]
  walk(edit rope, [at(500, 700)])
  expect rope.unclip(0, at(500, 650))
  walk(edit rope, [at(-100, 700)])
  expect rope.path() == [at(0, 0), at(-100, 700)]
}

test "an anchor can't be reached through a spur" {
  var rope = fresh()
  walk(edit rope, [at(100, 300)])
  expect not rope.clip(0, at(100, 700))
}

type Column = Int where -5 <= it <= 5
type Row = Int where 1 <= it <= 12

pub fn grazes(spur: Spur, from: Point, to: Point) -> Bool {
  spur.corners.any(corner => {
    side(from, to, corner) == 0
      and min(from.x, to.x) <= corner.x <= max(from.x, to.x)
      and min(from.y, to.y) <= corner.y <= max(from.y, to.y)
  })
}

test "any walk keeps the rope taut, and retracing it frees the rope" (stops: List<(Column, Row)>) {
  var rope = fresh(), trail: List<Point> = [rope.end]
  for (column, row) in stops {
    to = at(column * 100, row * 100)
    is_open = is_in_the_open(rope.end, to)
    expect rope.move_to(to) == is_open
    if not is_open { continue }
    expect is_taut(rope)
    trail.push(to)
  }

  walk(edit rope, trail.reversed())
  expect rope.path() == [at(0, 0), at(0, 100)]
}

test "a long random walk is never refused in the open" {
  var rope = fresh(), rng = random.new(each(0..20))
  for _ in 0..1500 {
    to = at(rng.between(-10, 10) * 50, rng.between(2, 24) * 50)
    is_open = is_in_the_open(rope.end, to)
    expect rope.move_to(to) == is_open
    expect is_taut(rope)
  }
}

test "reaching round a corner to clip leaves the rope on its own side of the spur" {
  var rope = fresh()
  walk(edit rope, [at(-100, 650)])
  expect rope.clip(0, at(50, 650))
  expect rope.path() == [at(0, 0), at(0, 400), at(0, 600), at(50, 650), at(-100, 650)]
  expect rope.unclip(0, at(50, 650))
  expect rope.path() == [at(0, 0), at(-100, 650)]
}

test "a rope can't be hung through a spur" {
  expect Rope.hung(spurs, at(100, 0), at(100, 700)) is none
}

type Errand = go(Column, Row) | clip(Column, Row) | unclip

fn is_in_the_open(from: Point, to: Point) -> Bool {
  spurs.all(spur => spur.is_cleared(from, to) and not grazes(spur, from, to))
}

// The claims would let every clip be refused, and say nothing about slack.
test "any clip in the open works, and undoing everything frees the rope" (errands: List<Errand>) {
  var rope = fresh(), trail: List<Point> = [rope.end], clipped = List<(Point, Size)>()
  for errand in errands {
    match errand {
      :go(column, row) => if rope.move_to(at(column * 100, row * 100)) { trail.push(rope.end) }
      :clip(column, row) => {
        anchor = at(column * 100 + 50, row * 100 + 50)
        is_reachable = is_in_the_open(rope.end, anchor)
        expect rope.clip(clipped.size, anchor) == is_reachable
        if is_reachable { clipped.push((anchor, trail.size)) }
      }
      :unclip => undo_clip(edit rope, edit trail, edit clipped)
    }

    expect is_taut(rope)
  }

  while not clipped.is_empty() { undo_clip(edit rope, edit trail, edit clipped) }
  walk(edit rope, trail.reversed())
  expect rope.path() == [at(0, 0), at(0, 100)]
}

// Goes back along the trail to where the latest clip was made, and undoes it.
fn undo_clip(edit rope: Rope, edit trail: List<Point>, edit clipped: List<(Point, Size)>) {
  (anchor, steps) = clipped.pop() else return
  walk(edit rope, trail[steps - 1..].reversed())
  trail.truncate(steps)
  expect rope.unclip(clipped.size, anchor)
}
