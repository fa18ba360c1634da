// A player steers by what's drawn, so each cliff's drawings are read back and compared with its
// rules.
import test_tabs { BrowserTab, css }
import ./cliff { Cliff }
import ./coast { cliffs }
import ./explorer { cliff_numbered }
import ./geometry { Point }
import ./helpers { wardens_descent }
import ./playing { open_game, open_title, points_of, swept_strips, type_number, watch_to_the_boat }

with test_tabs

fn placed(kind: Str, at: Point) -> Text { "{kind}[transform='translate({at.x} {at.y})']" }

fn pairs(points: [Point]) -> List<(Int, Int)> { points.map(point => (point.x, point.y)) }

fn outline_of(points: [Point]) -> Text {
  "M{points.map(point => "{point.x} {point.y}").join("L")}Z"
}

fn expect_map(tab: BrowserTab, map: Str, cliff: Cliff) {
  expect tab.attribute(css("{map} .chart"), "viewBox") == "-60 -140 3120 {cliff.depth + 420}"
  expect tab.count(css("{map} .zone")) == cliff.nests.size
  for i, nest in cliff.nests {
    mark = placed("{map} .mark", nest.at)
    expect tab.attribute(css("{mark} .zone"), "r") == "{nest.alarm}"
    expect tab.texts(css("{mark} text")) == ["{i + 1}"]
  }

  expect tab.count(css("{map} .spur")) == cliff.spurs.size
  for spur in cliff.spurs {
    expect tab.count(css("{map} .spur[d='{outline_of(spur.corners)}']")) == 1
  }

  expect tab.count(css("{map} .pin")) == cliff.anchors.size
  for i, anchor in cliff.anchors {
    expect tab.texts(css(placed("{map} .pin", anchor))) == [["A", "B", "C", "D"][i]]
  }
}

test "every ring, spur and anchor is drawn where the rules have it, on the cliff and the overview" {
  cliff = cliffs[each(0..cliffs.size)]
  expect_drawn(open_game(cliff.name), cliff)
}

test "so they are on an uncharted cliff" {
  number = each(1000, 2417, 3000, 3012)
  tab = open_title()
  type_number(tab, "{number}")
  expect_drawn(tab, cliff_numbered(number))
}

fn expect_drawn(tab: BrowserTab, cliff: Cliff) {
  expect_map(tab, ".overview", cliff)

  expect tab.attribute(css("svg[aria-label='The cliff']"), "viewBox") == "0 0 3000 {cliff.depth}"
  expect tab.count(css(".ledge")) == cliff.nests.size
  for nest in cliff.nests {
    ledge = placed(".ledge", nest.at)
    expect tab.attribute(css("{ledge} .alarm"), "r") == "{nest.alarm}"
    expect tab.attribute(css("{ledge} .sight"), "r") == "{nest.alarm + 240}"
    expect tab.attribute(css("{ledge} .band"), "r") == "{nest.alarm + 120}"
    expect tab.attribute(css("{ledge} .band"), "stroke-width") == "240"
  }

  expect tab.count(css(".crag")) == cliff.spurs.size
  for spur in cliff.spurs {
    expect tab.count(css(".crag[d='{outline_of(spur.corners)}']")) == 1
  }

  expect tab.count(css(".anchor")) == cliff.anchors.size
  for i, anchor in cliff.anchors {
    expect tab.texts(css(placed(".anchor", anchor))) == [["A", "B", "C", "D"][i]]
  }
}

test "Iron Wall's anchors show A, B and C on the rock, as they do on its map" {
  tab = open_game("Iron Wall")
  expect tab.texts(css(".anchor text")) == ["A", "B", "C"]
  expect tab.texts(css(".pin text")) == ["A", "B", "C"]
}

// Between them, these two have every alarm distance, and kicks, clips and catches.
test "the survey draws every swept stretch, and lists every count, as the rules have them" {
  set_time_limit(120s)
  cliff = cliffs[each(3, 4)]
  descent = wardens_descent(cliff)
  tab = open_game(cliff.name)
  watch_to_the_boat(tab)
  expect_map(tab, ".report", cliff)

  var stretches = List<(Int, Int, Int)>()
  for row, strip in descent.sweep.strips {
    for stretch in strip.stretches { stretches.push((stretch.left, row * 10, stretch.right)) }
  }

  expect stretches.size > 400 and swept_strips(tab) == stretches
  expect tab.texts(css(".amount"))[3] == "{descent.sweep.square_meters()} m²"
  expect points_of(tab, ".report .line") == pairs(descent.rope.path())
  expect tab.count(css(".report .here[cx='{descent.rope.end.x}'][cy='{descent.rope.end.y}']")) == 1
  expect tab.texts(css(".nest-name")) == cliff.nests.map(nest => nest.name)
  expect tab.texts(css(".finding")) == descent.watches.map(survey.finding)
}
