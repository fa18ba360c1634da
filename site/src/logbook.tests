import test_tabs { BrowserTab, becomes_true, css, wait }
import ./playing { finish, hold, lower_to, open_game }

test "stars come first, and then time" {
  var book = Logbook {}
  expect not book.enter("A", Best { stars: 0, ticks: 10 })
  expect book.enter("A", Best { stars: 1, ticks: 500 })
  expect book.enter("A", Best { stars: 2, ticks: 900 })
  expect not book.enter("A", Best { stars: 1, ticks: 100 })
  expect not book.enter("A", Best { stars: 2, ticks: 900 })
  expect book.enter("A", Best { stars: 2, ticks: 899 })
}

fn first_cliffs_stars(tab: BrowserTab) -> Text? {
  tab.attribute(css("li:first-child .stars"), "aria-label")
}

test "a clean survey by the keyboard is kept, and a worse one doesn't replace it" with test_tabs {
  tab = open_game()
  lower_to(tab, 800)
  wait(1s)
  lower_to(tab, 1650)
  hold(tab, "left", 1100ms)
  wait(2s)
  hold(tab, "right", 1100ms)
  lower_to(tab, 2600)
  hold(tab, "right", 900ms)
  wait(3s)
  finish(tab)
  expect tab.texts(css(".amount"))[..2] == ["3 of 3", "0"] and tab.is_visible("Your best yet")
  time = tab.texts(css(".amount"))[2]

  tab.click("Go again")
  finish(tab)
  expect not tab.is_visible("Your best yet")
  tab.reload()
  expect first_cliffs_stars(tab) == "3 of 3 stars" and tab.texts(css(".best")) == [time]
}

test "the warden's survey isn't the player's" with test_tabs {
  tab = open_game()
  tab.click("Pause")
  tab.click("Watch the warden")
  expect becomes_true(30s, () => tab.is_visible("The warden's survey"))
  tab.click("All cliffs")
  expect first_cliffs_stars(tab) == "0 of 3 stars"
}
