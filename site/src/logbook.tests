import test_tabs { BrowserTab, becomes_true, css, wait }
import ./naming
import ./playing {
  call_warden, count_nests, count_thrift_head, finish, hold, lower_to, number_shown, open_game,
  open_title, reach_boat, type_number,
}

test "stars come first, and then time" {
  place = each(Place.charted(0), Place.uncharted(2417))
  var book = Logbook {}
  expect not book.enter_on(place, Best { stars: 0, ticks: 10 })
  expect book.enter_on(place, Best { stars: 1, ticks: 500 })
  expect book.enter_on(place, Best { stars: 2, ticks: 900 })
  expect not book.enter_on(place, Best { stars: 1, ticks: 100 })
  expect not book.enter_on(place, Best { stars: 2, ticks: 900 })
  expect book.enter_on(place, Best { stars: 2, ticks: 899 })
}

fn first_cliffs_stars(tab: BrowserTab) -> Text? {
  tab.attribute(css("li:first-child .stars"), "aria-label")
}

test "a clean survey by the keyboard is kept, and a worse one doesn't replace it" with test_tabs {
  set_time_limit(120s)
  tab = open_game()
  count_thrift_head(tab)
  finish(tab)
  expect tab.texts(css(".amount"))[..2] == ["3 of 3", "0"] and tab.is_visible("Your best yet")
  time = tab.texts(css(".amount"))[2]

  tab.click("Go again")
  finish(tab)
  expect not tab.is_visible("Your best yet")
  tab.reload()
  expect first_cliffs_stars(tab) == "3 of 3 stars" and tab.texts(css(".best")) == [time]
}

test "with the same stars, a faster survey replaces the best, and a slower one doesn't"
    with test_tabs {
  set_time_limit(120s)
  (saved_ticks, is_faster) = each((3000, true), (2400, false))
  tab = open_game()
  tab.store(
    :local,
    "logbook",
    `{"bests":{"Thrift Head":{"stars":3,"ticks":` + "{saved_ticks}" + `}}}`,
  )
  count_thrift_head(tab)
  reach_boat(tab)
  expect tab.name_of(css(".report .stars")) == "3 of 3 stars"
  expect tab.texts(css(".amount"))[2] == "23.4 s" and tab.is_visible("Your best yet") == is_faster
  tab.reload()
  expect tab.texts(css(".best")) == [if is_faster { "23.4 s" } else { "20.0 s" }]
}

test "a new best is saved as soon as its survey shows" with test_tabs {
  set_time_limit(120s)
  tab = open_game()
  count_thrift_head(tab)
  reach_boat(tab)
  time = tab.texts(css(".amount"))[2]
  tab.reload()
  expect first_cliffs_stars(tab) == "3 of 3 stars" and tab.texts(css(".best")) == [time]
}

test "the warden's survey isn't the player's" with test_tabs {
  tab = open_game()
  call_warden(tab)
  expect becomes_true(30s, () => tab.is_visible("The warden's survey"))
  wait(1s)
  tab.click("All cliffs")
  expect first_cliffs_stars(tab) == "0 of 3 stars"
}

test "a survey goes in the logbook under its own cliff" with test_tabs {
  set_time_limit(120s)
  tab = open_game("Anvil Cove")
  tab.set_frame_rate(10)
  for y in [780, 2030] {
    lower_to(tab, y)
    wait(1s)
  }

  lower_to(tab, 2700)
  hold(tab, "right", 2200ms)
  wait(2s)
  lower_to(tab, 3400)
  hold(tab, "left", 3s)
  lower_to(tab, 3800)
  wait(3s)
  finish(tab)
  expect tab.texts(css(".amount"))[0] == "4 of 4"

  tab.click("All cliffs")
  expect tab.count(css(".best")) == 1 and tab.count(css("li:nth-child(2) .best")) == 1
}

const one_star = Best { stars: 1, ticks: 5000 }

test "a grade offers its lowest number without a star, or its first if there's none" {
  grade = each(Grade.all)
  var book = Logbook {}
  _ = book.enter_on(:uncharted(grade.first + 1), one_star)
  expect book.next_to_try(grade) == grade.first
  _ = book.enter_on(:uncharted(grade.first), one_star)
  expect book.next_to_try(grade) == grade.first + 2
  for i in 0..999 { _ = book.enter_on(:uncharted(grade.first + i), one_star) }
  expect book.next_to_try(grade) == grade.first + 999
  _ = book.enter_on(:uncharted(grade.first + 999), one_star)
  expect book.next_to_try(grade) == grade.first and book.starred().size == 1000
}

test "two cliffs with one name don't share a best" {
  name = naming.name_of(1000).cut(',').0
  twin = List
      .filled_by(2999, i => 1001 + i)
      .first_where(number => naming.name_of(number).cut(',').0 == name)
    else panic("no twin")
  var book = Logbook {}
  expect book.enter_on(:uncharted(1000), Best { stars: 3, ticks: 2000 })
  expect book.best_on(:uncharted(twin)) is none and book.enter_on(:uncharted(twin), one_star)
  expect book.best_on(:uncharted(1000)) == Best { stars: 3, ticks: 2000 }
}

// Gives the survey's stars and time, as a cliff's button would say them.
fn survey_by_keys(tab: BrowserTab, number: Number, nests: Int) -> Text {
  type_number(tab, "{number}")
  count_nests(tab, Place.uncharted(number).cliff(), nests)
  finish(tab)
  expect tab.texts(css(".amount"))[0].starts_with("{nests} of ")
  record = "{tab.name_of(css(".report .stars"))}, best time {tab.texts(css(".amount"))[2]}"
  tab.click("All cliffs")
  record
}

test "an older logbook keeps its bests, and lists the uncharted cliffs that are starred since"
    with test_tabs {
  set_time_limit(3m)
  tab = open_title()
  tab.store(:local, "logbook", `{"bests":{"Thrift Head":{"stars":3,"ticks":2808}}}`)
  expect not tab.is_visible("Starred")
  later = survey_by_keys(tab, 1002, 4)
  earlier = survey_by_keys(tab, 1000, 3)
  expect survey_by_keys(tab, 1001, 2).starts_with("0 of 3 stars")

  tab.reload()
  expect tab.name_of(css(".title > ol li:first-child button"))
    == "Thrift Head, 34 m, 3 nests, 3 of 3 stars, best time 23.4 s"
  expect tab.is_visible("Starred") and tab.count(css(".starred li")) == 2
  for i, (number, record) in [(1000, earlier), (1002, later)] {
    row = ".starred li:nth-child({i + 1})"
    expect tab.name_of(css("{row} button")) == "{naming.name_of(number)}, Easy, {record}"
    expect "{tab.name_of(css("{row} .stars"))}, best time {tab.texts(css("{row} .best"))[0]}"
      == record
  }

  tab.click("Easy")
  expect number_shown(tab) == 1001
}
