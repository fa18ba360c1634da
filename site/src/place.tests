import test_tabs { becomes_true, css, role }
import ./helpers { wardens_descent }
import ./playing {
  cliff_button, hold, number_shown, open_game, open_title, points_of, refusal, type_number,
  watch_to_the_boat,
}
import ./survey

test "the five are kept by name as before, the rest by number, and no two under one key" {
  var keys = Set<Text>()
  for index in 0..5 { keys.add(Place.charted(index).key()) }
  for number in 1000..=3999 { keys.add(Place.uncharted(number).key()) }
  expect keys.size == 3005 and keys.has("Thrift Head") and keys.has("2417")
}

test "a typed number starts its cliff, and the warden's three stars stay out of the logbook"
    with test_tabs {
  set_time_limit(120s)
  number = each(1000, 1999, 2000, 2417, 2999, 3000, 3999)
  cliff = Place.uncharted(number).cliff()
  tab = open_title()
  type_number(tab, "{number}")
  expect tab.texts(css(".tally h1")) == [cliff.name] and number_shown(tab) == number
  expect tab.texts(css(".advice")) == [cliff.advice]
  expect tab.texts(css(".time dt")) == ["Par {cliff.par_seconds} s"]

  watch_to_the_boat(tab)
  expect tab.texts(css(".report h2")) == [cliff.name]
  expect tab.name_of(css(".report .stars")) == "3 of 3 stars"
  expect tab.texts(css(".nest-name")) == cliff.nests.map(nest => nest.name)
  expect tab.texts(css(".finding")) == wardens_descent(cliff).watches.map(survey.finding)
  expect tab.stored(:local, "logbook") is none

  tab.click("Next cliff")
  expect number_shown(tab) == if number % 1000 == 999 { number - 999 } else { number + 1 }
}

test "the Minster has no next cliff" with test_tabs {
  set_time_limit(120s)
  tab = open_game("The Minster")
  watch_to_the_boat(tab)
  expect tab.is_visible("My turn") and not tab.is_visible("Next cliff")
}

test "a bad number starts nothing, and is refused until a cliff is started" with test_tabs {
  tab = open_title()
  expect not tab.is_visible(refusal)
  type_number(tab, each("999", "4000", "24.17", "-2417", "gull", ""))
  expect tab.count(css(".title")) == 1 and tab.texts(role(:alert)) == [refusal]

  tab.click(cliff_button("Thrift Head"))
  expect not tab.is_visible(refusal)
  tab.click("Pause")
  tab.click("All cliffs")
  expect not tab.is_visible(refusal)
}

test "what's typed and its refusal stay while the cliff behind the title changes" with test_tabs {
  tab = open_title()
  tab.set_frame_rate(10)
  type_number(tab, "gull")
  expect becomes_true(20s, () => tab.count(css(".ledge")) == 4)
  expect tab.is_visible(refusal) and tab.value("Cliff number") == "gull"
}

test "a number can be typed and started by keys alone, which then move the climber" with test_tabs {
  tab = open_title()
  tab.focus("Cliff number")
  for key in ["space", "2", "4", "1", "7", "space", "enter"] { tab.press(key) }
  expect number_shown(tab) == 2417
  hold(tab, "down", 1s)
  expect points_of(tab, ".rope")[1].1 > 400
  tab.press("r")
  expect number_shown(tab) == 2417 and points_of(tab, ".rope")[1].1 == 200
}

test "after an uncharted cliff, the warden behind the title goes back to the five" with test_tabs {
  tab = open_title()
  tab.set_frame_rate(10)
  type_number(tab, "1002")
  tab.click("Pause")
  tab.click("All cliffs")
  expect becomes_true(30s, () => points_of(tab, ".rope")[0] == (1500, 0))
  expect tab.count(css(".title")) == 1 and tab.stored(:local, "logbook") is none
}

test "uncharted cliffs differ in their colors and their cracks, even at one depth" with test_tabs {
  var colors = Set<Text?>(), cracks = Set<Text?>(), depths = Set<Text?>()
  tab = open_title()
  for number in 1000..1012 {
    tab.visit("/?cliff={number}")
    colors.add(tab.attribute(css("main"), "class"))
    cracks.add(tab.attribute(css(".cracks"), "d"))
    depths.add(tab.attribute(css(".rock"), "viewBox"))
  }

  expect colors.size == 12 and cracks.size == 12 and depths.size < 12
}
