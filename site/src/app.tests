import test_tabs { css, wait }
import ./playing { hold, open_game, points_of, rope_end }

with test_tabs

test "the rope is drawn from the stake to the climber, who moves while a key is held" {
  tab = open_game()
  expect points_of(tab, ".rope") == [(1500, 0), (1500, 200)]
  hold(tab, each("down", "s"), 2s)
  wait(500ms)
  (x, y) = rope_end(tab)
  expect x == 1500 and 690 < y < 720
  wait(1s)
  expect rope_end(tab) == (x, y)
  hold(tab, "left", 1s)
  expect rope_end(tab).0 < 1350
}

test "stopping beside a nest shows what's in it" {
  tab = open_game()
  hold(tab, "down", 2500ms)
  wait(1s)
  expect tab.count(css(".look")) == 1 and tab.count(css(".egg")) == 0
  wait(500ms)
  expect tab.texts(css(".tag")) == ["✓ 4 eggs"] and tab.count(css(".egg")) == 4
}

test "a bird gives a warning before it flushes" {
  tab = open_game()
  hold(tab, "down", 2500ms)
  expect tab.count(css(".uneasy")) == 0
  hold(tab, "right", 700ms)
  expect tab.count(css(".uneasy")) == 1 and tab.count(css(".flushed")) == 0
  hold(tab, "right", 1s)
  expect tab.count(css(".uneasy")) == 0 and tab.count(css(".flushed")) == 1
}
