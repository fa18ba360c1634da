import test_tabs { BrowserTab, becomes_true, css, wait }
import ./playing { finish, hold, lower_to, open_game, reach_boat }

test "stars come first, and then time" {
  var book = Logbook {}
  expect not book.enter("A", Best { stars: 0, ticks: 10 })
  expect book.enter("A", Best { stars: 1, ticks: 500 })
  expect book.enter("A", Best { stars: 2, ticks: 900 })
  expect not book.enter("A", Best { stars: 1, ticks: 100 })
  expect not book.enter("A", Best { stars: 2, ticks: 900 })
  expect book.enter("A", Best { stars: 2, ticks: 899 })
}

fn first_cliffs_stars(tab: BrowserTab) -> Text? {
  tab.attribute(css("li:first-child .stars"), "aria-label")
}

fn count_thrift_head(tab: BrowserTab) {
  lower_to(tab, 800)
  wait(1s)
  lower_to(tab, 1650)
  hold(tab, "left", 1100ms)
  wait(2s)
  hold(tab, "right", 1100ms)
  lower_to(tab, 2600)
  hold(tab, "right", 900ms)
  wait(3s)
}

test "a clean survey by the keyboard is kept, and a worse one doesn't replace it" with test_tabs {
  set_time_limit(120s)
  tab = open_game()
  count_thrift_head(tab)
  finish(tab)
  expect tab.texts(css(".amount"))[..2] == ["3 of 3", "0"] and tab.is_visible("Your best yet")
  time = tab.texts(css(".amount"))[2]

  tab.click("Go again")
  finish(tab)
  expect not tab.is_visible("Your best yet")
  tab.reload()
  expect first_cliffs_stars(tab) == "3 of 3 stars" and tab.texts(css(".best")) == [time]
}

test "a new best is saved as soon as its survey shows" with test_tabs {
  set_time_limit(120s)
  tab = open_game()
  count_thrift_head(tab)
  reach_boat(tab)
  time = tab.texts(css(".amount"))[2]
  tab.reload()
  expect first_cliffs_stars(tab) == "3 of 3 stars" and tab.texts(css(".best")) == [time]
}

test "the warden's survey isn't the player's" with test_tabs {
  tab = open_game()
  tab.click("Pause")
  tab.click("Watch the warden")
  expect becomes_true(30s, () => tab.is_visible("The warden's survey"))
  wait(1s)
  tab.click("All cliffs")
  expect first_cliffs_stars(tab) == "0 of 3 stars"
}

test "a survey goes in the logbook under its own cliff" with test_tabs {
  set_time_limit(120s)
  tab = open_game("Anvil Cove")
  tab.set_frame_rate(10)
  for y in [780, 2030] {
    lower_to(tab, y)
    wait(1s)
  }

  lower_to(tab, 2700)
  hold(tab, "right", 2200ms)
  wait(2s)
  lower_to(tab, 3400)
  hold(tab, "left", 3s)
  lower_to(tab, 3800)
  wait(3s)
  finish(tab)
  expect tab.texts(css(".amount"))[0] == "4 of 4"

  tab.click("All cliffs")
  expect tab.count(css(".best")) == 1 and tab.count(css("li:nth-child(2) .best")) == 1
}
