import json
import test_tabs { becomes_true, css, open_tab, wait }
import ./logbook { Best, Logbook }
import ./playing { cliff_button, finish, hold, lower_to, open_game, points_of, rope_end }

with test_tabs

test "behind the title, the warden goes down one cliff after another, whatever keys are pressed" {
  tab = open_tab("/")
  tab.set_frame_rate(10)
  expect tab.texts(css(".cliff small"))[..2] == ["34 m, 3 nests", "45 m, 4 nests"]
  hold(tab, "right", 5s)
  expect tab.texts(css(".tag")) == ["✓ 4 eggs"] and tab.count(css(".flushed")) == 0
  wait(13s)
  expect tab.count(css(".ledge")) == 4 and tab.count(css(".report")) == 0

  tab.store(:local, "muted", "true")
  tab.click(cliff_button("Iron Wall"))
  wait(1s)
  expect points_of(tab, ".rope") == [(1500, 0), (1500, 200)] and tab.count(css(".ledge")) == 5
}

test "a pause stops the clock and the climber, and forgets the keys that were held" {
  tab = open_game()
  tab.key_down("down")
  wait(1s)
  tab.press(each("p", "escape"))
  tab.key_up("down")
  (end, figures) = (rope_end(tab), tab.texts(css(".tally dd")))
  wait(2s)
  expect rope_end(tab) == end and tab.texts(css(".tally dd")) == figures

  tab.click("Carry on")
  wait(2s)
  expect rope_end(tab).1 < end.1 + 40 and tab.texts(css(".tally dd")) != figures
}

test "R starts the cliff again" {
  tab = open_game()
  lower_to(tab, 830)
  hold(tab, "right", 2s)
  expect tab.count(css(".flushed")) == 1
  tab.press("r")
  expect rope_end(tab) == (1500, 200) and tab.texts(css(".tally dd")) == ["0 of 3", "0", "0.0 s"]
}

test "C clips once however long it's held, and unclips when it's pressed again" {
  tab = open_game("Iron Wall")
  tab.press("c")
  lower_to(tab, 1620)
  expect tab.count(css(".within-reach")) == 1 and tab.count(css(".clipped")) == 0
  expect tab.attribute(css(".within-reach"), "transform") == "translate(1480 1650)"
  expect tab.attribute(css(".within-reach"), "r") == "170"
  hold(tab, "c", 1s)
  expect points_of(tab, ".rope")[1] == (1480, 1650) and tab.count(css(".clipped")) == 1
  expect tab.texts(css(".overview b")) == ["anchor A"] and tab.is_visible("Unclip")
  hold(tab, "c", 100ms)
  expect points_of(tab, ".rope").size == 2 and tab.count(css(".clipped")) == 0
}

test "the warden shows a clean way down, and then hands over the rope" {
  set_time_limit(120s)
  tab = open_game("Anvil Cove")
  tab.click("Pause")
  tab.click("Watch the warden")
  expect becomes_true(40s, () => tab.is_visible("The warden's survey"))
  expect tab.texts(css(".amount"))[..2] == ["4 of 4", "0"]
  expect tab.texts(css(".totals")) == ["In all: 7 eggs and 6 chicks."]
  expect tab.texts(css(".story"))
    == ["The rope caught on the Anvil, came off the Anvil, caught on the Tooth."]
  expect tab.attribute(css(".report .stars"), "aria-label") == "3 of 3 stars"

  wait(1s)
  tab.click("My turn")
  wait(1s)
  expect rope_end(tab) == (1200, 200)
}

test "holding Escape a little too long leaves the game paused" {
  tab = open_game()
  tab.key_down("escape")
  tab.key_repeat("escape")
  tab.key_up("escape")
  expect tab.is_visible("Carry on")
}

test "a touch on Shift doesn't let a held Escape close the pause" {
  tab = open_game()
  tab.key_down("escape")
  tab.press("shift")
  tab.key_repeat("escape")
  expect tab.is_visible("Carry on")
}

test "a new press of Escape closes the pause, and the survey" {
  tab = open_game()
  tab.press("escape")
  expect tab.is_visible("Carry on")
  tab.press("escape")
  expect not tab.is_visible("Carry on")
  finish(tab)
  tab.press("escape")
  expect tab.count(css(".title")) == 1
}

test "P carries on from a pause, and R starts from the top" {
  tab = open_game()
  hold(tab, "down", 2s)
  tab.press("p")
  end = rope_end(tab)
  wait(5s)
  tab.press("p")
  expect not tab.is_visible("Carry on")
  expect rope_end(tab) == end and tab.texts(css(".time dd")) == ["2.0 s"]

  tab.key_down("p")
  for _ in 0..3 { tab.key_repeat("p") }
  expect tab.is_visible("Carry on")
  tab.key_up("p")
  tab.press("r")
  expect not tab.is_visible("Carry on")
  expect rope_end(tab) == (1500, 200) and tab.texts(css(".time dd")) == ["0.0 s"]
}

test "a screen reader gets a cliff's depth, nests, stars and best time" {
  tab = open_tab("/")
  tab.store(:local, "logbook", `{"bests": {"Thrift Head": {"stars": 3, "ticks": 2400}}}`)
  expect tab.texts(css(".best")) == ["20.0 s"]
  expect tab.name_of(css("li:nth-child(1) .cliff"))
    == "Thrift Head, 34 m, 3 nests, 3 of 3 stars, best time 20.0 s"
  expect tab.name_of(css("li:nth-child(2) .cliff")) == "Anvil Cove, 45 m, 4 nests, 0 of 3 stars"
}

test "with any logbook, a screen reader gets all that each cliff's button shows" (
  bests: List<Best?>,
) {
  var book = Logbook {}
  for i, cliff in cliffs {
    if i < bests.size and bests[i] is some(best) { _ = book.enter(cliff.name, best) }
  }

  tab = open_tab("/")
  tab.store(:local, "logbook", json.encode(book))
  expect tab.count(css(".best")) == book.bests.size
  for i, cliff in cliffs {
    button = "li:nth-child({i + 1}) .cliff"
    var shown: List<Text> = [cliff.name]
    shown.append(tab.texts(css("{button} .name small")))
    shown.push(tab.name_of(css("{button} .stars")))
    for time in tab.texts(css("{button} .best")) { shown.push("best time {time}") }
    expect tab.name_of(css(button)) == shown.join(", ")
  }
}
