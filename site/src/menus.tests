import clock { FakeClock }
import json
import test_tabs { BrowserTab, becomes_true, css, open_blank_tab, open_tab, role, wait }
import time
import ./logbook { Best, Logbook }
import ./playing {
  call_warden, cliff_button, hold, number_shown, open_game, open_phone, open_title, points_of,
  rope_end,
}
import ./survey { Stars }

with test_tabs

test "behind the title, the warden goes down one cliff after another, whatever keys are pressed" {
  tab = open_tab("/")
  tab.set_frame_rate(10)
  expect tab.texts(css(".cliff small"))[..2] == ["34 m, 3 nests", "45 m, 4 nests"]
  hold(tab, "right", 5s)
  expect tab.texts(css(".tag")) == ["✓ 4 eggs"] and tab.count(css(".flushed")) == 0
  wait(13s)
  expect tab.count(css(".ledge")) == 4 and tab.count(css(".report")) == 0

  tab.store(:local, "muted", "true")
  tab.click(cliff_button("Iron Wall"))
  wait(1s)
  expect points_of(tab, ".rope") == [(1500, 0), (1500, 200)] and tab.count(css(".ledge")) == 5
}

test "a pause stops the clock and the climber, and forgets the keys that were held" {
  tab = open_game()
  tab.key_down("down")
  wait(1s)
  tab.press(each("p", "escape"))
  tab.key_up("down")
  (end, figures) = (rope_end(tab), tab.texts(css(".tally dd")))
  wait(2s)
  expect rope_end(tab) == end and tab.texts(css(".tally dd")) == figures

  tab.click("Carry on")
  wait(2s)
  expect rope_end(tab).1 < end.1 + 40 and tab.texts(css(".tally dd")) != figures
}

test "the warden shows a clean way down, and then hands over the rope" {
  set_time_limit(120s)
  tab = open_game("Anvil Cove")
  call_warden(tab)
  expect becomes_true(40s, () => tab.is_visible("The warden's survey"))
  expect tab.texts(css(".amount"))[..2] == ["4 of 4", "0"]
  expect tab.texts(css(".totals")) == ["In all: 7 eggs and 6 chicks."]
  expect tab.texts(css(".story"))
    == ["The rope caught on the Anvil, came off the Anvil, caught on the Tooth."]
  expect tab.attribute(css(".report .stars"), "aria-label") == "3 of 3 stars"

  wait(1s)
  tab.click("My turn")
  wait(1s)
  expect rope_end(tab) == (1200, 200)
}

test "a screen reader gets a cliff's depth, nests, stars and best time" {
  tab = open_tab("/")
  tab.store(:local, "logbook", `{"bests": {"Thrift Head": {"stars": 3, "ticks": 2400}}}`)
  expect tab.texts(css(".best")) == ["20.0 s"]
  expect tab.name_of(css("li:nth-child(1) .cliff"))
    == "Thrift Head, 34 m, 3 nests, 3 of 3 stars, best time 20.0 s"
  expect tab.name_of(css("li:nth-child(2) .cliff")) == "Anvil Cove, 45 m, 4 nests, 0 of 3 stars"
}

test "with any logbook, a screen reader gets all that each cliff's button shows" (
  bests: List<Best?>,
) {
  var book = Logbook {}
  for i in 0..cliffs.size {
    if i < bests.size and bests[i] is some(best) { _ = book.enter_on(:charted(i), best) }
  }

  tab = open_tab("/")
  tab.store(:local, "logbook", json.encode(book))
  expect tab.count(css(".best")) == book.bests.size
  for i, cliff in cliffs {
    button = "li:nth-child({i + 1}) .cliff"
    var shown: List<Text> = [cliff.name]
    shown.append(tab.texts(css("{button} .name small")))
    shown.push(tab.name_of(css("{button} .stars")))
    for time in tab.texts(css("{button} .best")) { shown.push("best time {time}") }
    expect tab.name_of(css(button)) == shown.join(", ")
  }
}

test "Enter on the title starts the first of the five with under two stars, or else Thrift Head" {
  cases: List<(List<Stars>, Text)> = [([2, 1, 3], "Anvil Cove"), ([2, 3, 2, 3, 2], "Thrift Head")]
  (earned, name) = each(cases)
  var book = Logbook {}
  for index, stars in earned {
    _ = book.enter_on(:charted(index), Best { stars, ticks: 3000 })
  }

  tab = open_title()
  tab.store(:local, "logbook", json.encode(book))
  tab.reload()
  tab.press("enter")
  expect tab.texts(css(".tally h1")) == [name]
}

fn clock_at(moment: Str) -> FakeClock {
  FakeClock { ms: (time.parse(moment) else panic("bad moment")).ms() }
}

test "today's cliff goes by the player's own calendar" {
  (moment, zone, number) = each(
    ("2027-01-09T23:30:00Z", "Europe/London", 2008),
    ("2027-01-09T23:30:00Z", "Asia/Tokyo", 2009),
    ("2027-01-10T07:30:00Z", "America/Los_Angeles", 2008),
    ("2029-09-26T22:30:00Z", "Europe/London", 2999),
    ("2029-09-26T23:30:00Z", "Europe/London", 2000),
    ("2026-12-31T12:00:00Z", "Europe/London", 2999),
  )

  with Clock = clock_at(moment) {
    tab = open_blank_tab()
    tab.set_time_zone(zone)
    tab.visit("/")
    tab.store(:local, "muted", "true")
    tab.click("Today's cliff")
    expect number_shown(tab) == number
  }
}

test "a title that's left open past midnight starts the new day's cliff" {
  (time_open, number) = each((1s, 2008), (4s, 2009))
  with Clock = clock_at("2027-01-09T23:59:57Z") {
    tab = open_title()
    wait(time_open)
    tab.click("Today's cliff")
    expect number_shown(tab) == number
  }
}

// The first of these numbers is 2000, and the last is 2199.
fn star_two_hundred(tab: BrowserTab) {
  var book = Logbook {}
  for number in reverse 2000..2200 {
    _ = book.enter_on(:uncharted(number), Best { stars: 2, ticks: u32(number * 7) })
  }

  tab.store(:local, "logbook", json.encode(book))
}

test "Tab goes through the five, and then through the uncharted coast" {
  tab = open_title()
  star_two_hundred(tab)
  expect tab.count(role(:region, "Uncharted coast")) == 1
  tab.focus(cliff_button("The Minster"))
  for target in ["Today's cliff", "Easy", "Stiff", "Severe", "Cliff number", "Start"] {
    tab.press("tab")
    expect tab.is_focused(target)
  }

  tab.press("tab")
  tab.press("enter")
  expect number_shown(tab) == 2000
}

test "on a phone with 200 cliffs starred, a finger can start any cliff, with no sideways scrolling" {
  set_time_limit(3m)
  (width, height) = each((390, 800), (844, 390))
  tab = open_phone((width, height))
  star_two_hundred(tab)
  last = css(".starred li:last-child button")
  expect tab.count(css(".starred li")) == 200
  expect tab.bounding_box(cliff_button("The Minster")).y < tab.bounding_box("Today's cliff").y

  // The page's clock starts on 1 March 2027.
  ways: List<(Text, Int?)> = [
    (last, 2199), ("Today's cliff", 2059), ("Easy", 1000), ("Stiff", 2200), ("Severe", 3000),
    ("Start", 2417), (cliff_button("Thrift Head"), none),
  ]

  for (button, number) in ways {
    title = tab.bounding_box(css(".title"))
    expect 0.0 <= title.x and title.x + title.width <= F64(width)
    expect 0.0 <= title.y and title.y + title.height <= F64(height)
    expect not tab.overflows_horizontally(css(".title"))
      and not tab.overflows_horizontally(css("html"))
    if button == "Start" { tab.type("Cliff number", "2417") }
    tab.tap(button)
    expect tab.count(css(".tally")) == 1 and number_shown(tab) == number
    tab.tap("Pause")
    tab.tap("All cliffs")
  }
}
