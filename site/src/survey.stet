// What the finished survey says about a descent.
import ./descent { Descent }
import ./nest { Watch, ticks_per_second }
import ./rope { Rope }
import ./wrapping { Hold }

pub type Stars = Int where 0 <= it <= 3

// Each star needs the one before it, so hurrying straight down earns nothing.
pub fn stars(descent: Descent) -> Stars {
  spec is_complete = every watch in descent.watches { watch.counted_at is not none }
  spec is_calm = every watch in descent.watches { watch.flush is none }
  spec is_brisk = descent.ticks <= Int(descent.cliff.par_seconds) * ticks_per_second
  claim (result >= 1) == is_complete
  claim (result >= 2) == (is_complete and is_calm)
  claim (result == 3) == (is_complete and is_calm and is_brisk)

  if descent.counted() < descent.watches.size { return 0 }
  if descent.flushed() > 0 { return 1 }
  if descent.ticks > Int(descent.cliff.par_seconds) * ticks_per_second { 2 } else { 3 }
}

pub table verdict(stars: Stars) -> Str {
  0 => "There are gaps in the count."
  1 => "A full count, but the birds noticed."
  2 => "A full count, and not a feather ruffled."
  3 => "Every nest, every bird calm, and within par."
}

// This rounds up, so that a time that's over par never looks as if it's on it.
pub fn clock(ticks: Int) -> Text {
  tenths = (ticks * 10).ceil_div(ticks_per_second)
  "{tenths / 10}.{tenths % 10} s"
}

pub fn finding(watch: Watch) -> Text {
  tick = watch.counted_at else return "Not counted"
  "{watch.nest.brood.words()}, counted at {clock(tick)}"
}

pub fn disturbance(watch: Watch) -> Text? {
  flush = try watch.flush
  "Flushed by the {flush.culprit.name} at {clock(flush.tick)}"
}

// Such as "14 eggs and 5 chicks", in the nests that were counted.
pub fn totals(watches: [Watch]) -> Text {
  var eggs = 0, chicks = 0
  for watch in watches {
    if not watch.is_counted() { continue }
    match watch.nest.brood {
      :eggs(count) => eggs += count
      :chicks(count) => chicks += count
    }
  }

  "{eggs.with_noun("egg", "eggs")} and {chicks.with_noun("chick", "chicks")}"
}

// The rope's log in words. Going round several corners of one spur is told as one catch, and so is
// coming off it and going straight back on.
pub fn rope_story(rope: Rope) -> List<Text> {
  var story = List<Text>(), holds = List<Hold>()
  for change in rope.log {
    match change {
      :made(bend) => {
        if holds.last() is some(last) and last != bend.hold {
          is_back_on = story.last() == leaving(rope, bend.hold)
          if is_back_on { _ = story.pop() } else { story.push(taking(rope, bend.hold)) }
        }

        holds.push(bend.hold)
      }
      :undone(bend) => {
        _ = holds.pop()
        if holds.last() != bend.hold { story.push(leaving(rope, bend.hold)) }
      }
    }
  }

  story
}

fn taking(rope: Rope, hold: Hold) -> Text {
  "{if hold is :spur(..) { "caught on" } else { "clipped to" }} {name_of(rope, hold)}"
}

fn leaving(rope: Rope, hold: Hold) -> Text {
  "{if hold is :spur(..) { "came off" } else { "unclipped from" }} {name_of(rope, hold)}"
}

pub fn name_of(rope: Rope, hold: Hold) -> Text {
  match hold {
    :stake => "the stake"
    :anchor(index) => "anchor {anchor_letter(index)}"
    :spur(index, _) => rope.spurs[index].name
  }
}

pub fn anchor_letter(index: Size) -> Text { "{Char(u8('A' + index))}" }
