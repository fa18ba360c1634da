// When the clock starts.
import test_tabs { css, wait }
import ./playing { hold, open_game, open_title, reach_boat, rope_end, type_number }

with test_tabs

test "the advice shows, and the clock waits, until the first move" {
  tab = open_game()
  wait(3s)
  expect tab.count(css(".advice")) == 1
  expect tab.texts(css(".tally dd")) == ["0 of 3", "0", "0.0 s"]
  hold(tab, "down", 2500ms)
  wait(2500ms)
  expect tab.count(css(".advice")) == 0
  expect tab.texts(css(".tally dd")) == ["1 of 3", "0", "5.0 s"]
  hold(tab, "right", 2s)
  expect tab.texts(css(".tally dd"))[..2] == ["1 of 3", "1"]
}

test "a climber who begins inside a white ring counts nothing until the first move, such as C" {
  tab = open_title()
  type_number(tab, "2904")
  wait(5s)
  expect tab.texts(css(".tally dd")) == ["0 of 5", "0", "0.0 s"]
  tab.press("c")
  wait(2s)
  expect tab.texts(css(".tally dd"))[0] == "1 of 5"
  reach_boat(tab)
  expect tab.texts(css(".nest-name"))[0] == "The Pantry"
  expect tab.texts(css(".finding"))[0] == "3 chicks, counted at 1.3 s"
}

test "opposite keys cancel out, and don't start the clock" {
  tab = open_game()
  for key in ["left", "right"] { tab.key_down(key) }
  wait(1s)
  expect rope_end(tab) == (1500, 200) and tab.texts(css(".time dd")) == ["0.0 s"]
  tab.key_up("left")
  wait(500ms)
  expect rope_end(tab).0 > 1500 and tab.texts(css(".time dd")) == ["0.5 s"]
}

test "each key but Q starts the clock" {
  tab = open_game()
  hold(tab, each("left", "right", "up", "down", "space", "c"), 1s)
  expect tab.texts(css(".time dd")) == ["1.0 s"]
}
