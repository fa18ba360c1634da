import test_tabs { BrowserTab, css, wait }
import ./playing {
  caption, count_thrift_head, finish, hold, lower_to, open_game, points_of, reach_boat, rope_end,
  swept_strips, watch_to_the_boat,
}

with test_tabs

fn is_swept(tab: BrowserTab, x: Int, y: Int) -> Bool {
  swept_strips(tab).any(((left, top, right)) => left <= x < right and top <= y < top + 10)
}

test "going straight down counts nothing and sweeps nothing" {
  tab = open_game()
  finish(tab)

  // That's 32 m at 2.6 m/s, and an eighth of a second is lost in getting up to speed.
  expect tab.texts(css(".amount")) == ["0 of 3", "0", "12.5 s", "0 m²"]
  expect tab.texts(css(".finding")) == ["Not counted", "Not counted", "Not counted"]
  expect tab.texts(css(".totals")) == ["In all: 0 eggs and 0 chicks."]
  expect tab.texts(css(".story")) == ["The rope hung from the stake all the way."]
  expect tab.attribute(css(".report .stars"), "aria-label") == "0 of 3 stars"
  expect swept_strips(tab).is_empty()
}

test "the survey tells which nest was counted, and that the rope later flushed its bird" {
  tab = open_game()
  lower_to(tab, 830)
  wait(2s)
  lower_to(tab, 3200)
  hold(tab, "right", 2500ms)
  finish(tab)

  expect tab.texts(css(".amount"))[..2] == ["1 of 3", "2"]
  expect tab.texts(css(".nest-name")) == ["Pink Ledge", "The Letterbox", "Spray Shelf"]
  findings = tab.texts(css(".finding"))
  expect findings[0].starts_with("4 eggs, counted at 3.")
    and findings[1..] == ["Not counted", "Not counted"]
  expect tab.texts(css("li:first-child .disturbance"))[0].starts_with("Flushed by the rope at 1")
  expect tab.count(css("li:nth-child(2) .disturbance")) == 0
  expect tab.texts(css(".totals")) == ["In all: 4 eggs and 0 chicks."]
  expect tab.texts(css(".badge-number.filled")) == ["1"]
  expect tab.texts(css(".report .is-counted")) == ["1"]
  expect tab.texts(css(".report .is-flushed")) == ["1", "3"]
}

test "one swing is drawn and measured as a sector of a circle" {
  tab = open_game()
  lower_to(tab, 3000)
  hold(tab, "left", 1200ms)
  wait(2s)
  (x, y) = rope_end(tab)
  finish(tab)

  (across, down) = (F64(1500 - x) / 100.0, F64(y) / 100.0)
  sector = across.atan2(down) * (across * across + down * down) / 2.0
  drawn = F64(swept_strips(tab).sum(((left, _, right)) => right - left)) / 1000.0
  expect sector > 50.0 and drawn.is_near(sector, 1.0)
  expect tab.texts(css(".amount"))[3] == "{drawn.to_fixed(0)} m²"
  expect is_swept(tab, 1400, 2000)
    and not is_swept(tab, 1550, 2000)
    and not is_swept(tab, 1400, 300)

  trail = points_of(tab, ".trail")
  expect trail.first() == (1500, 200) and trail.has((x, y)) and trail.last() == rope_end(tab)
}

test "a survey gives its verdict, and highlights the one button that goes with it" {
  set_time_limit(120s)
  clean = "Every nest, every bird calm, and within par."
  (way, verdict, button) = each(
    ("counting", clean, "Next cliff"),
    ("straight down", "There are gaps in the count.", "Go again"),
    ("watching", clean, "My turn"),
  )

  tab = open_game()
  if way == "counting" { count_thrift_head(tab) }
  if way == "watching" { watch_to_the_boat(tab) } else { finish(tab) }
  expect tab.texts(css(".verdict")) == [verdict] and tab.texts(css(".report .primary")) == [button]
}

test "an anchor that's unclipped and clipped straight back is told as one clip" {
  tab = open_game("Iron Wall")
  hold(tab, "down", 5500ms)
  wait(1s)
  tab.press("c")
  wait(2s)
  tab.press("c")
  wait(1s)
  expect caption(tab) == "Swinging from the stake"
  tab.press("c")
  reach_boat(tab)
  expect tab.texts(css(".story")) == ["The rope clipped to anchor A."]
}

test "the next descent starts afresh, with no key still held" {
  tab = open_game()
  tab.key_down("left")
  finish(tab)
  tab.key_up("left")
  tab.click("Next cliff")
  wait(1s)
  expect points_of(tab, ".rope") == [(1200, 0), (1200, 200)]
  expect tab.count(css(".ledge")) == 4 and tab.count(css(".flushed")) == 0
  hold(tab, "down", 1s)
  expect rope_end(tab).1 > 400
}
