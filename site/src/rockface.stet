// Makes up the look of a cliff's rock. None of this affects the game.
import random { Rng }
import ./cliff { Cliff }
import ./climber { face_width }
import ./geometry { Point }
import ./paths

const tones = 5

// The rock is drawn this far past where the climber can go, and down into the sea.
const margin = 420
pub const water_below = 170

// Each text is the data of one path, so that thousands of marks take only a few elements. Nothing
// grows below the spray line.
pub data Rockface {
  spray_line: Int,
  outline: Text = "",
  blocks: List<Text> = List.filled(tones, ""),
  ledges: Text = "",
  cracks: Text = "",
  lichen: Text = "",
  leaves: Text = "",
  flowers: Text = "",
  turf: Text = "",
}

pub fn Rockface.of(cliff: Cliff) -> Rockface {
  var rng = random.stream(cliff.depth, cliff.rock_seed)
  var face = Rockface { spray_line: cliff.depth - 600 }
  bottom = cliff.depth + water_below + 100
  face.outline = paths.polygon(
    ragged_edge(edit rng, 0, -1, bottom) + ragged_edge(edit rng, face_width, 1, bottom).reversed()
  )

  dip = if rng.chance(0.5) { rng.between(5, 12) } else { -rng.between(5, 12) }
  var top = -300
  while top < bottom + 300 {
    thickness = rng.between(110, 380)
    face.add_bed(edit rng, top, thickness, dip)
    top += thickness
  }

  for _ in 0..cliff.depth / 160 { face.add_lichen(edit rng) }
  face.add_turf(edit rng)
  face
}

// One side of the cliff, which steps outward as it goes down.
fn ragged_edge(edit rng: Rng, x: Int, outward: Int, bottom: Int) -> List<Point> {
  var edge: List<Point> = [Point { x: x + outward * 60, y: 0 }], y = 0
  while y < bottom {
    y = min(y + rng.between(120, 380), bottom)
    out = 40 + y * (margin - 170) / bottom + rng.below(130)
    edge.push(Point { x: x + outward * out, y })
  }

  edge
}

// A bed is one tilted layer of rock, which is broken into blocks. `dip` is its slope, in percent.
fn Rockface.add_bed(edit self, edit rng: Rng, top: Int, thickness: Int, dip: Int) {
  tone = rng.between(1, tones - 2)
  var left = -margin - rng.below(300) - 60, lean = 0
  while left < face_width + margin {
    right = left + rng.between(160, 620)
    next_lean = rng.between(-60, 60)
    upper_left = on_bed(left, top + rng.between(-26, 0), dip)
    upper_right = on_bed(right, top + rng.between(-26, 0), dip)
    lower_right = on_bed(right + next_lean, top + thickness + rng.between(0, 22), dip)
    lower_left = on_bed(left + lean, top + thickness + rng.between(0, 22), dip)
    @blocks[tone + rng.between(-1, 1)].add(paths.polygon([
      upper_left,
      upper_right,
      lower_right,
      lower_left,
    ]))
    if rng.chance(0.55) { @ledges.add(paths.line([upper_left, upper_right])) }
    if rng.chance(0.45) {
      @cracks.add(paths.line([upper_right, lower_right, lower_left]))
    }

    is_dry = 100 < upper_left.y < @spray_line and 0 < left < face_width - 200
    if is_dry and rng.chance(0.18) { @add_thrift(edit rng, upper_left) }
    (left, lean) = (right, next_lean)
  }
}

fn on_bed(x: Int, y: Int, dip: Int) -> Point {
  Point { x, y: y + (x - face_width / 2) * dip / 100 }
}

// Thrift is the pink flower that grows in cushions on sea cliffs.
fn Rockface.add_thrift(edit self, edit rng: Rng, at: Point) {
  for i in 0..rng.between(2, 5) {
    (x, radius) = (at.x + 30 + i * 30, rng.between(22, 36))
    @leaves.add("M{x - radius} {at.y + 6}a{radius} {radius} 0 0 1 {2 * radius} 0Z")
    @flowers.add(paths.disc(x + rng.between(-14, 14), at.y - radius - rng.below(18), 9))
  }
}

fn Rockface.add_lichen(edit self, edit rng: Rng) {
  (x, y) = (rng.below(face_width), rng.between(150, @spray_line))
  for _ in 0..rng.between(3, 9) {
    @lichen.add(paths.disc(x + rng.between(-70, 70), y + rng.between(-45, 45), rng.between(6, 22)))
  }
}

fn Rockface.add_turf(edit self, edit rng: Rng) {
  var fringe = List<Point>()
  for x in -100..=face_width + 100 by 40 { fringe.push(Point { x, y: 25 + rng.below(55) }) }
  @turf = paths.line(fringe) + "C{face_width} -190 2200 -150 1500 -200S0 -260 -100 30Z"
  for _ in 0..70 {
    @flowers.add(paths.disc(rng.between(150, face_width - 250), -rng.below(110), 9))
  }
}
