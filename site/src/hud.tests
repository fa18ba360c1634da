import test_tabs { css, open_tab, wait }
import ./playing { hold, lower_to, open_game, open_game_on_phone, points_of, rope_end }

with test_tabs

test "the advice shows, and the clock waits, until the first move" {
  tab = open_game()
  wait(3s)
  expect tab.count(css(".advice")) == 1
  expect tab.texts(css(".tally dd")) == ["0 of 3", "0", "0.0 s"]
  hold(tab, "down", 2500ms)
  wait(2500ms)
  expect tab.count(css(".advice")) == 0
  expect tab.texts(css(".tally dd")) == ["1 of 3", "0", "5.0 s"]
  hold(tab, "right", 2s)
  expect tab.texts(css(".tally dd"))[..2] == ["1 of 3", "1"]
}

test "the overview shows the same rope as the cliff, and names the spur that it's on" {
  tab = open_game("Anvil Cove")
  lower_to(tab, 2400)
  expect tab.texts(css(".overview b")) == ["the stake"]
  hold(tab, "right", 1500ms)
  expect tab.texts(css(".overview b")) == ["the Anvil"]
  expect points_of(tab, ".rope").size > 2
  expect points_of(tab, ".overview .line") == points_of(tab, ".rope")
  hold(tab, "left", 2500ms)
  expect tab.texts(css(".overview b")) == ["the stake"]
}

test "a button acts while it's held, and lets go if the pointer slides off and lifts" {
  tab = open_game()
  tab.point_at("Pay out", 5.0, 5.0)
  tab.pointer_down()
  wait(1s)
  tab.point_at(css(".tally"), 5.0, 5.0)
  tab.pointer_up()
  wait(500ms)
  stopped = rope_end(tab)
  wait(1s)
  expect stopped.1 > 400 and rope_end(tab) == stopped
}

test "of two keys for one move, either keeps it going" {
  tab = open_game()
  tab.key_down("down")
  hold(tab, "s", 1s)
  wait(1s)
  expect rope_end(tab).1 > 650
}

test "a kick pays out rope twice as fast, however short the tap" {
  tab = open_game()
  tab.press("space")
  hold(tab, "down", 1800ms)
  expect rope_end(tab).1 > 950
}

test "on a phone, a long name and its number stay clear of the advice and the tools" {
  set_time_limit(120s)
  (width, height) = each((360, 700), (667, 375), (844, 390))
  tab = open_tab("/?cliff=1052")
  tab.resize(width, height)
  expect tab.texts(css(".tally h1")) == ["Thunder Gully, No. 1052"]
  name = tab.bounding_box(css(".tally h1"))
  for other in [".advice", ".tools"] { expect not name.overlaps(tab.bounding_box(css(other))) }
}

test "on the narrowest phone, all of Pause is on the screen" {
  set_time_limit(120s)
  pause = open_game_on_phone((320, 568)).bounding_box("Pause")
  expect pause.x + pause.width <= 320.0
}
