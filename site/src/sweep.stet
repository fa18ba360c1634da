// The part of the face that the rope has passed over. It's kept as level strips, each with the
// stretches of it that were swept.
import ./geometry { Cm, Point }
import ./outline { count_to, cuts, find_crossings, lies_between }
import ./outline_lemmas { shared_start_cancels }

pub const strip_height = 10

pub data Stretch { left: Cm, right: Cm } where left < right

pub fn Stretch.has(self, x: Int) -> Bool { @left <= x < @right }

fn Stretch.is_apart(self, other: Stretch) -> Bool { @right < other.left or other.right < @left }

// No two stretches overlap, so nothing that was swept twice is measured twice.
pub type Strip { pub readonly stretches: List<Stretch> = [] }
  claim are_apart(@stretches)

spec fn are_apart(stretches: [Stretch]) -> Bool {
  every i in 0..stretches.size {
    every j in 0..i { stretches[i].is_apart(stretches[j]) }
  }
}

spec fn covers(stretches: [Stretch], x: Int) -> Bool {
  any stretch in stretches { stretch.has(x) }
}

fn Strip.add(edit self, new: Stretch) {
  claim every x: Int {
    covers(@stretches, x) == (covers(old @stretches, x) or new.has(x))
  }

  if @stretches.any(stretch => stretch.left <= new.left and new.right <= stretch.right) { return }
  var joined = new, apart = List<Stretch>()
  for done, stretch in @stretches {
    // What's kept touches neither itself, nor the joined stretch, nor anything still to come.
    invariant are_apart(apart) and every kept in apart { kept.is_apart(joined) }
    invariant every kept in apart {
      every i in done..@stretches.size { kept.is_apart(@stretches[i]) }
    }

    invariant every i in done..@stretches.size {
      @stretches[i].is_apart(new) == @stretches[i].is_apart(joined)
    }

    invariant every x: Int {
      (covers(apart, x) or joined.has(x)) == (covers(@stretches[..done], x) or new.has(x))
    }

    if stretch.is_apart(new) {
      apart.push(stretch)
    } else {
      joined = Stretch {
        left: min(joined.left, stretch.left),
        right: max(joined.right, stretch.right),
      }
    }
  }

  apart.push(joined)
  @stretches = apart
}

// Adds what's between the first crossing and the second, the third and the fourth, and so on.
fn Strip.add_pairs(edit self, crossings: [Cm]) {
  proved require crossings.size % 2 == 0
  proved require every i in 0..crossings.size {
    every j in 0..i { crossings[j] <= crossings[i] }
  }

  claim every x: Int {
    covers(@stretches, x) == (covers(old @stretches, x) or count_to(crossings, x) % 2 == 1)
  }

  for pair in 0..crossings.size / 2 {
    invariant every x: Int {
      covers(@stretches, x)
        == (covers(old @stretches, x)
          or (count_to(crossings, x) % 2 == 1 and count_to(crossings, x) < 2 * pair))
    }

    (left, right) = (crossings[2 * pair], crossings[2 * pair + 1])
    if left < right { @add(Stretch { left, right }) }
  }
}

pub type Sweep { pub readonly strips: List<Strip> }

pub spec fn Sweep.has(self, row: Int, x: Int) -> Bool {
  0 <= row < @strips.size and covers(@strips[row].stretches, x)
}

pub fn Sweep.new(depth: Size) -> Sweep {
  claim result.strips.size == depth / strip_height
  claim every strip in result.strips { strip.stretches.is_empty() }

  Sweep { strips: List.filled(depth / strip_height, Strip {}) }
}

// This is the number of places that were swept, each a centimeter of one strip, to the nearest m².
pub fn Sweep.square_meters(self) -> Int {
  spec area = @strips.sum(strip => covered_width(strip.stretches)) * strip_height
  claim -5000 < result * 10_000 - area <= 5000

  prove every strip in @strips {
    covered_width(strip.stretches) == strip.stretches.sum(stretch => stretch.right - stretch.left)
  } by {
    widths_add_up(strip.stretches, 10_000)
  }

  width = @strips.sum(strip => strip.stretches.sum(stretch => stretch.right - stretch.left))
  (width * strip_height + 5000) / 10_000
}

// This has all that the earlier sweep had, and all that lies between two paths, and nothing else.
pub spec fn Sweep.is_extended_from(self, earlier: Sweep, before: [Point], after: [Point]) -> Bool {
  @strips.size == earlier.strips.size and every row in 0..@strips.size {
    every x: Int {
      @has(row, x) == (earlier.has(row, x) or lies_between(before, after, x, middle_of(row)))
    }
  }
}

// Each strip is measured along its middle.
spec fn middle_of(row: Int) -> Int { row * strip_height + strip_height / 2 }

// Adds what lies between two paths of the rope, which start at the same place.
pub fn Sweep.add(edit self, before: [Point], after: [Point]) {
  proved require before.size > 0 and after.size > 0 and before[0] == after[0]
  claim @is_extended_from(old self, before, after)

  var shared = 0
  while shared + 1 < min(before.size, after.size) and before[shared + 1] == after[shared + 1] {
    shared += 1
  }

  outline = before[shared..] + after[shared..].reversed()
  prove every row in 0..@strips.size {
    every x: Int {
      lies_between(before, after, x, middle_of(row)) == (cuts(outline, x, middle_of(row)) % 2 == 1)
    }
  } by {
    shared_start_cancels(before, after, shared, x, middle_of(row))
  }

  @fill(outline)
}

fn Sweep.fill(edit self, outline: [Point]) {
  proved require outline.first() == outline.last()
  claim @strips.size == (old @strips).size
  claim every row in 0..@strips.size {
    every x: Int {
      @has(row, x) == ((old self).has(row, x) or cuts(outline, x, middle_of(row)) % 2 == 1)
    }
  }

  top = outline.map(point => point.y).min() else return
  bottom = outline.map(point => point.y).max() else return

  // The loop below skips only strips that the outline doesn't reach.
  prove every row in 0..@strips.size {
    every x: Int {
      if middle_of(row) < top or middle_of(row) > bottom { cuts(outline, x, middle_of(row)) == 0 }
    }
  }

  var crossings = List<Cm>()
  for row in max(top / strip_height, 0)..min(bottom / strip_height + 1, @strips.size) {
    invariant every other in 0..@strips.size {
      every x: Int {
        @has(other, x)
          == ((old self).has(other, x)
            or (other < row and cuts(outline, x, middle_of(other)) % 2 == 1))
      }
    }

    find_crossings(edit crossings, outline, row * strip_height + strip_height / 2)
    crossings.sort()
    @strips[row].add_pairs(crossings)
  }
}

spec fn covered_width(stretches: [Stretch]) -> Int {
  range_list(-10_000, 10_000).count(x => covers(stretches, x))
}

// Since the stretches are apart, adding up their widths counts each place once.
proof fn widths_add_up(stretches: [Stretch], end: Int) {
  require are_apart(stretches) and -10_000 <= end <= 10_000
  decreases end + 10_000
  claim range_list(-10_000, end).count(x => covers(stretches, x))
    == stretches.sum(stretch => min(stretch.right, end) - min(stretch.left, end))

  if end > -10_000 { widths_add_up(stretches, end - 1) }
}
