import test_tabs { BoundingBox, BrowserTab, becomes_true, css, wait }
import ./playing {
  await_survey, call_warden, caption, count_thrift_head, finish, hold, lower_to, open_game,
  open_game_on_phone, points_of, reach_boat, rope_end, swept_strips, watch_to_the_boat,
}

with test_tabs

fn is_swept(tab: BrowserTab, x: Int, y: Int) -> Bool {
  swept_strips(tab).any(((left, top, right)) => left <= x < right and top <= y < top + 10)
}

test "going straight down counts nothing and sweeps nothing" {
  tab = open_game()
  finish(tab)

  // That's 32 m at 2.6 m/s, and an eighth of a second is lost in getting up to speed.
  expect tab.texts(css(".amount")) == ["0 of 3", "0", "12.5 s", "0 m²"]
  expect tab.texts(css(".finding")) == ["Not counted", "Not counted", "Not counted"]
  expect tab.texts(css(".totals")) == ["In all: 0 eggs and 0 chicks."]
  expect tab.texts(css(".story")) == ["The rope hung from the stake all the way."]
  expect tab.attribute(css(".report .stars"), "aria-label") == "0 of 3 stars"
  expect swept_strips(tab).is_empty()
}

test "the survey tells which nest was counted, and that the rope later flushed its bird" {
  tab = open_game()
  lower_to(tab, 830)
  wait(2s)
  lower_to(tab, 3200)
  hold(tab, "right", 2500ms)
  finish(tab)

  expect tab.texts(css(".amount"))[..2] == ["1 of 3", "2"]
  expect tab.texts(css(".nest-name")) == ["Pink Ledge", "The Letterbox", "Spray Shelf"]
  findings = tab.texts(css(".finding"))
  expect findings[0].starts_with("4 eggs, counted at 3.")
    and findings[1..] == ["Not counted", "Not counted"]
  expect tab.texts(css("li:first-child .disturbance"))[0].starts_with("Flushed by the rope at 1")
  expect tab.count(css("li:nth-child(2) .disturbance")) == 0
  expect tab.texts(css(".totals")) == ["In all: 4 eggs and 0 chicks."]
  expect tab.texts(css(".badge-number.filled")) == ["1"]
  expect tab.texts(css(".report .is-counted")) == ["1"]
  expect tab.texts(css(".report .is-flushed")) == ["1", "3"]
}

test "one swing is drawn and measured as a sector of a circle" {
  tab = open_game()
  lower_to(tab, 3000)
  hold(tab, "left", 1200ms)
  wait(2s)
  (x, y) = rope_end(tab)
  finish(tab)

  (across, down) = (F64(1500 - x) / 100.0, F64(y) / 100.0)
  sector = across.atan2(down) * (across * across + down * down) / 2.0
  drawn = F64(swept_strips(tab).sum(((left, _, right)) => right - left)) / 1000.0
  expect sector > 50.0 and drawn.is_near(sector, 1.0)
  expect tab.texts(css(".amount"))[3] == "{drawn.to_fixed(0)} m²"
  expect is_swept(tab, 1400, 2000)
    and not is_swept(tab, 1550, 2000)
    and not is_swept(tab, 1400, 300)

  trail = points_of(tab, ".trail")
  expect trail.first() == (1500, 200) and trail.has((x, y)) and trail.last() == rope_end(tab)
}

test "a survey gives its verdict, and highlights the one button that goes with it" {
  set_time_limit(120s)
  clean = "Every nest, every bird calm, and within par."
  (way, verdict, button) = each(
    ("counting", clean, "Next cliff"),
    ("straight down", "There are gaps in the count.", "Go again"),
    ("watching", clean, "My turn"),
  )

  tab = open_game()
  if way == "counting" { count_thrift_head(tab) }
  if way == "watching" { watch_to_the_boat(tab) } else { finish(tab) }
  expect tab.texts(css(".verdict")) == [verdict] and tab.texts(css(".report .primary")) == [button]
}

test "an anchor that's unclipped and clipped straight back is told as one clip" {
  tab = open_game("Iron Wall")
  hold(tab, "down", 5500ms)
  wait(1s)
  tab.press("c")
  wait(2s)
  tab.press("c")
  wait(1s)
  expect caption(tab) == "Swinging from the stake"
  tab.press("c")
  reach_boat(tab)
  expect tab.texts(css(".story")) == ["The rope clipped to anchor A."]
}

test "the next descent starts afresh, with no key still held" {
  tab = open_game()
  tab.key_down("left")
  finish(tab)
  tab.key_up("left")
  tab.click("Next cliff")
  wait(1s)
  expect points_of(tab, ".rope") == [(1200, 0), (1200, 200)]
  expect tab.count(css(".ledge")) == 4 and tab.count(css(".flushed")) == 0
  hold(tab, "down", 1s)
  expect rope_end(tab).1 > 400
}

test "the key that took the climber to the boat doesn't scroll the survey, but a new press does" {
  set_time_limit(120s)
  tab = open_game()
  tab.resize(844, 390)
  tab.set_frame_rate(10)
  tab.key_down("down")
  await_survey(tab, limit: 20s)
  for _ in 0..8 { tab.key_repeat("down") }
  tab.key_up("down")
  wait(1s)
  expect tab.bounding_box(css(".report h2")).y > 0.0

  tab.key_down("down")
  for _ in 0..8 { tab.key_repeat("down") }
  tab.key_up("down")
  expect becomes_true(2s, () => tab.bounding_box(css(".report h2")).y < -100.0)
}

fn shows_survey(tab: BrowserTab) -> Bool { tab.texts(css(".report h2")) == ["Thrift Head"] }

// The middle of a place in the window, measured from the survey's corner.
fn middle_of(tab: BrowserTab, place: BoundingBox) -> (F64, F64) {
  corner = tab.bounding_box(css(".report"))
  (place.x + place.width / 2.0 - corner.x, place.y + place.height / 2.0 - corner.y)
}

// Puts a finger on a place, whatever part of the survey is there now.
fn touch(tab: BrowserTab, place: BoundingBox) {
  (x, y) = middle_of(tab, place)
  tab.finger_down(css(".report"), x, y)
}

test "on a phone, a late tap where any control was leaves the survey showing" {
  set_time_limit(120s)
  tab = open_game_on_phone(each((390, 800), (844, 390)))
  controls = tab.bounding_boxes(css(".control"))
  expect controls.size == 5
  reach_boat(tab)
  for control in controls {
    wait(50ms)
    touch(tab, control)
    tab.finger_up()
    expect shows_survey(tab)
  }

  wait(2s)
  tab.tap("Next cliff")
  expect tab.texts(css(".tally h1")) == ["Anvil Cove"]
}

// The ways to leave a survey. A key is pressed after some Tabs, which may bring it to a button.
type Press = finger(button: Text) | mouse(button: Text) | key(name: Text, tabs: Int)

fn every_press() -> List<Press> {
  var presses: List<Press> = [:key("escape", 0), :key("r", 0)]
  for i, button in ["All cliffs", "Watch the warden", "Go again", "Next cliff"] {
    presses.extend([:finger(button), :mouse(button), :key("enter", i + 1), :key("space", i + 1)])
  }

  presses
}

fn begin_press(tab: BrowserTab, press: Press) {
  match press {
    :finger(button) => touch(tab, tab.bounding_box(button))
    :mouse(button) => {
      (x, y) = middle_of(tab, tab.bounding_box(button))
      tab.point_at(css(".report"), x, y)
      tab.pointer_down()
    }
    :key(name, tabs) => {
      tab.focus(css(".report h2"))
      for _ in 0..tabs { tab.press("tab") }
      tab.key_down(name)
    }
  }
}

fn end_press(tab: BrowserTab, press: Press) {
  match press {
    :finger(_) => tab.finger_up()
    :mouse(_) => tab.pointer_up()
    :key(name, _) => {
      tab.key_repeat(name)
      tab.key_up(name)
    }
  }
}

// A small window and a way down in bounds make this quicker.
fn open_survey() -> BrowserTab {
  tab = open_game()
  tab.resize(390, 400)
  tab.set_frame_rate(10)
  tab.key_down("space")
  reach_boat(tab)
  tab.key_up("space")
  tab
}

test "no press that begins in a survey's first second takes it away, and a later one does" {
  set_time_limit(5m)
  press = each(every_press())
  tab = open_survey()
  for (pause, length) in [(0ms, 0ms), (0ms, 0ms), (950ms, 2s)] {
    wait(pause)
    begin_press(tab, press)
    wait(length)
    end_press(tab, press)
    expect shows_survey(tab)
  }

  begin_press(tab, press)
  end_press(tab, press)
  expect not shows_survey(tab)
}

test "the buttons of any survey look unready for just its first second" {
  set_time_limit(120s)
  tab = open_game()
  if each(false, true) { call_warden(tab) }
  reach_boat(tab)
  wait(950ms)
  tab.press("escape")
  expect shows_survey(tab) and tab.count(css(".report button:not([disabled])")) == 0
  wait(50ms)
  expect shows_survey(tab) and tab.count(css(".report button[disabled]")) == 0
}

test "the finger that paid out to the boat presses nothing when it's lifted" {
  set_time_limit(120s)
  tab = open_game_on_phone((390, 800))
  tab.finger_down("Pay out", 20.0, 20.0)
  expect becomes_true(20s, () => shows_survey(tab))
  wait(2s)
  tab.finger_up()
  expect shows_survey(tab)
}

test "an early press stays harmless while other keys come, and doesn't hold those up" {
  set_time_limit(120s)
  press = each(
    Press.mouse("Go again"),
    Press.key("escape", 0),
    Press.key("enter", 0),
    Press.key("space", 0),
  )
  tab = open_survey()
  begin_press(tab, press)
  wait(2s)
  tab.press("shift")
  tab.focus("All cliffs")
  end_press(tab, press)
  expect shows_survey(tab)
  tab.press("enter")
  expect tab.count(css(".title")) == 1
}

test "a survey can be scrolled at once, by a key, a wheel or a finger" {
  set_time_limit(120s)
  tab = open_game_on_phone((844, 390))
  reach_boat(tab)
  match each("key", "wheel", "finger") {
    "key" => tab.press("pagedown")
    "wheel" => tab.scroll_by(css(".report h2"), 0.0, 250.0)
    else => {
      tab.finger_down(css(".report"), 400.0, 280.0)
      tab.finger_move(css(".report"), 400.0, 30.0)
    }
  }

  expect becomes_true(900ms, () => tab.bounding_box(css(".report h2")).y < 0.0)
}

test "R goes again from a survey, but not in its first second" {
  set_time_limit(120s)
  tab = open_survey()
  wait(500ms)
  tab.press("escape")
  tab.press("r")
  begin_press(tab, :finger("Go again"))
  wait(2s)
  tab.finger_up()
  expect shows_survey(tab)
  tab.press("r")
  expect tab.texts(css(".tally h1")) == ["Thrift Head"] and tab.texts(css(".time dd")) == ["0.0 s"]
}

// Android's Back button asks that, with no key or pointer.
test "the browser can't close a survey in its first second, but can afterward" {
  set_time_limit(120s)
  tab = open_game()
  reach_boat(tab)
  tab.fire_event(css(".report"), "cancel")
  expect shows_survey(tab)
  wait(1s)
  tab.fire_event(css(".report"), "cancel")
  expect tab.count(css(".title")) == 1
}
