import fnv
import ./coast { cliffs }
import ./fairness {
  Watched, distance, expect_fits_row, expect_no_pinch, expect_well_laid_out, nests_out_of_line,
  watch_warden,
}
import ./helpers { wardens_descent }

test par_for {
  2400 => 30
  2401 => 31
  2480 => 31
  2481 => 32
}

fn expect_true_advice(cliff: Cliff, seen: Watched) {
  hidden = nests_out_of_line(cliff)
  expect cliff.advice.starts_with("{hidden} nest{if hidden > 1 { "s" } else { "" }} can't be seen")
  for way in ["left", "right"] {
    expect cliff.advice.contains("passes {way} of a spur") == (seen.side_of_first_spur == way)
  }

  expect cliff.advice.cut_text(" clips ").1 == match seen.clipped {
    [] => none
    [only] => some("anchor {only}.")
    else => some("anchors {seen.clipped.join(" and ")}.")
  }

  expect cliff.advice.contains("from the stake all the way") == (seen.descent.rope.log.size == 1)
}

test "every uncharted cliff keeps every rule, and the warden does it for three stars" {
  set_time_limit(5m)
  first = each(10..40) * 100
  for number in first..first + 100 {
    cliff = cliff_numbered(number)
    expect_fits_row(cliff, number / 1000)
    expect_well_laid_out(cliff)
    expect_no_pinch(cliff)

    seen = watch_warden(cliff)
    expect survey.stars(seen.descent) == 3 and seen.margin >= 40.0
    expect F64(cliff.par_seconds) == (F64(seen.descent.ticks) * 1.5 / 120.0).ceil()
    (is_caught, is_clipped) = (seen.side_of_first_spur is not none, seen.clipped.size > 0)
    if number >= 2000 {
      expect (is_caught or is_clipped) and seen.straight_margin < 0.0
    }

    if number >= 3000 { expect is_caught and is_clipped }

    expect cliff.name.ends_with(", No. {number}") and cliff.name == naming.name_of(number)
    names = cliff.nests.map(nest => nest.name) + cliff.spurs.map(spur => spur.name)
    expect Set.of(names).size == names.size and not names.has("")
    expect_true_advice(cliff, seen)
  }
}

// Whether one cliff's stake and nests are each within half a meter of the other's.
fn is_much_like(one: Cliff, other: Cliff) -> Bool {
  distance(one.stake, other.stake) < 50.0
    and one.nests.size == other.nests.size
    and one.nests.all(nest => other.nests.any(twin => distance(nest.at, twin.at) < 50.0))
}

fn described(cliff: Cliff) -> Text {
  var text = "{cliff.name} {cliff.depth} {cliff.par_seconds}"
  for nest in cliff.nests { text.add(" {nest.name} {nest.alarm} {nest.brood.words()}") }
  for spur in cliff.spurs { text.add(" {spur.name}") }
  corners = cliff.spurs.flat_map(spur => spur.corners)
  for point in [cliff.stake] + cliff.nests.map(nest => nest.at) + corners + cliff.anchors {
    text.add(" {point.x},{point.y}")
  }

  text
}

fn wardens_way(cliff: Cliff) -> Text {
  descent = wardens_descent(cliff)
  var text = "{descent.ticks}"
  for point in descent.trail + descent.rope.path() { text.add(" {point.x},{point.y}") }
  text
}

// People have starred and shared these cliffs. If the fingerprint changes, so have the cliffs that
// their numbers mean, as they may with any change to the layout, the climber or the warden.
test "no two cliffs are alike, and each is still the one that its number has always meant" {
  set_time_limit(10m)
  var seen = copy cliffs, fingerprint = fnv.hash_32("")
  for number in 1000..=3999 {
    cliff = cliff_numbered(number)
    expect not seen.any(other => is_much_like(cliff, other))
    fingerprint = fnv.hash_32(described(cliff), earlier: fingerprint)
    seen.push(cliff)
  }

  expect fingerprint == 588_389_971

  // The warden still goes the same way down each of them, and down the five.
  var ways = fnv.hash_32("")
  for cliff in seen { ways = fnv.hash_32(wardens_way(cliff), earlier: ways) }
  expect ways == 3_314_722_534
}

test "the first thirty severe cliffs vary in their stakes, their nests and the way round a spur" {
  var thirds = Set<Int>(), sizes = Set<Int>(), sides = Set<Text?>()
  for number in 3000..=3029 {
    cliff = cliff_numbered(number)
    thirds.add(cliff.stake.x / 1000)
    sizes.add(cliff.nests.size)
    sides.add(watch_warden(cliff).side_of_first_spur)
  }

  expect thirds == Set.of([0, 1, 2]) and sizes == Set.of([6, 7])
  expect sides.size == 2 and sides.has("left") and sides.has("right")
}

test "a layout is turned down if the warden misses a nest, or passes within 40 cm of its red ring" {
  head = cliffs[0]
  straight_down = Cliff { ..head, nests: [head.nests[0]], route: [:go(1500, 850), :look(0)] }
  expect clean_descent(straight_down) is not none
  expect clean_descent(Cliff { ..straight_down, route: [] }) is none
  expect clean_descent(Cliff { ..straight_down, route: [:look(0)] }) is none

  // That nest is 350 cm from the rope.
  alarm = each(309, 310)
  var wary = copy straight_down
  wary.nests[0].alarm = alarm
  expect (clean_descent(wary) is none) == (alarm == 310)
}
