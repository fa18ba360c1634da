import test_tabs { css, wait }
import ./playing {
  hold, lower_to, open_game, open_game_on_phone, open_title, points_of, reach_boat, rope_end,
}

with test_tabs

test "the rope is drawn from the stake to the climber, who moves while a key is held" {
  tab = open_game()
  expect points_of(tab, ".rope") == [(1500, 0), (1500, 200)]
  hold(tab, each("down", "s"), 2s)
  wait(500ms)
  (x, y) = rope_end(tab)
  expect x == 1500 and 690 < y < 720
  wait(1s)
  expect rope_end(tab) == (x, y)
  expect (tab.attribute(css(".climber"), "transform") else "").starts_with("translate({x} {y})")
  hold(tab, "left", 1s)
  expect rope_end(tab).0 < 1350
}

test "stopping beside a nest shows what's in it" {
  tab = open_game()
  hold(tab, "down", 2500ms)
  wait(1s)
  expect tab.count(css(".look")) == 1 and tab.count(css(".egg")) == 0
  wait(500ms)
  expect tab.texts(css(".tag")) == ["✓ 4 eggs"] and tab.count(css(".egg")) == 4
}

test "the README's example counts a first nest" {
  tab = open_title()
  tab.press("enter")
  expect tab.texts(css(".tally h1")) == ["Thrift Head"]
  hold(tab, "down", each(2s, 2500ms, 3s))
  wait(2s)
  expect tab.texts(css(".tag")) == ["✓ 4 eggs"] and tab.texts(css(".tally dd"))[0] == "1 of 3"
  reach_boat(tab)
  expect tab.texts(css(".nest-name"))[0] == "Pink Ledge"
  expect tab.texts(css(".finding"))[0].starts_with("4 eggs, counted at")
}

test "a bird gives a warning before it flushes" {
  tab = open_game()
  hold(tab, "down", 2500ms)
  expect tab.count(css(".uneasy")) == 0
  hold(tab, "right", 700ms)
  expect tab.count(css(".uneasy")) == 1 and tab.count(css(".flushed")) == 0
  hold(tab, "right", 1s)
  expect tab.count(css(".uneasy")) == 0 and tab.count(css(".flushed")) == 1
}

test "the rings and the spurs are drawn where the rules have them" {
  tab = open_game("Anvil Cove")
  expect tab.attribute(css(".ledge:nth-child(2)"), "transform") == "translate(1520 800)"
  expect tab.attribute(css(".ledge:nth-child(2) .alarm"), "r") == "200"
  expect tab.attribute(css(".ledge:nth-child(2) .sight"), "r") == "440"
  expect tab.attribute(css(".mark", text: "1"), "transform") == "translate(1520 800)"
  expect tab.count(css(".zone[r='200']")) == 4

  lower_to(tab, 2400)
  hold(tab, "right", 1500ms)
  (x, y) = points_of(tab, ".rope")[1]
  expect tab.count(css(".crag[d*='{x} {y}']")) == 1
  expect (tab.attribute(css(".pivot"), "cx"), tab.attribute(css(".pivot"), "cy")) == ("{x}", "{y}")
}

test "on a phone, a finger works the rope, and the climber stays in view" {
  set_time_limit(120s)
  tab = open_game_on_phone((360, 700), cliff: "The Minster")
  tab.finger_down("Pay out", 20.0, 20.0)
  wait(12s)
  tab.finger_up()
  wait(500ms)
  stopped = rope_end(tab)
  wait(500ms)
  expect stopped.1 > 3000 and rope_end(tab) == stopped

  for target in [css(".climber"), css(".tools"), "Pay out", "Run left"] {
    box = tab.bounding_box(target)
    expect 0.0 <= box.x
      and box.x + box.width <= 360.0
      and 0.0 <= box.y
      and box.y + box.height <= 700.0
  }
}

test "leaving the tab pauses the game" {
  tab = open_game()
  hold(tab, "down", 1s)
  tab.hide()
  tab.show()
  expect tab.is_visible("Carry on")
}

test "pressing things at random breaks nothing" {
  set_time_limit(120s)
  tab = open_game()
  tab.run_random_steps(40)
}
