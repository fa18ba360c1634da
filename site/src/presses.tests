import test_tabs { BoundingBox, BrowserTab, becomes_true, css, wait }
import ./keys { open_at, situation }
import ./playing { await_survey, call_warden, open_game, open_game_on_phone, reach_boat }

with test_tabs

test "holding Escape a little too long leaves the game paused" {
  tab = open_game()
  tab.key_down("escape")
  tab.key_repeat("escape")
  tab.key_up("escape")
  expect tab.is_visible("Carry on")
}

test "a touch on Shift doesn't let a held Escape close the pause" {
  tab = open_game()
  tab.key_down("escape")
  tab.press("shift")
  tab.key_repeat("escape")
  expect tab.is_visible("Carry on")
}

test "on every screen, holding a key down leads no further than pressing it" {
  set_time_limit(120s)
  tab = open_at(each(Screen.all))
  key = each("escape", "enter", "p", "r", "m")
  tab.key_down(key)
  after_one_press = situation(tab)
  for repeats in 0..6 {
    if repeats >= 3 { tab.press("shift") }
    tab.key_repeat(key)
    expect situation(tab) == after_one_press
  }
}

test "a key that's held from the climb does nothing to a pause that comes meanwhile" {
  tab = open_game()
  key = each("space", "enter", "down", "c")
  tab.key_down(key)
  tab.click("Pause")
  tab.key_repeat(key)
  tab.key_up(key)
  expect tab.is_visible("Carry on")
}

test "the key that took the climber to the boat doesn't scroll the survey, but a new press does" {
  set_time_limit(120s)
  tab = open_game()
  tab.resize(844, 390)
  tab.set_frame_rate(10)
  tab.key_down("down")
  await_survey(tab, limit: 20s)
  for _ in 0..8 { tab.key_repeat("down") }
  tab.key_up("down")
  wait(1s)
  expect tab.bounding_box(css(".report h2")).y > 0.0

  tab.key_down("down")
  for _ in 0..8 { tab.key_repeat("down") }
  tab.key_up("down")
  expect becomes_true(2s, () => tab.bounding_box(css(".report h2")).y < -100.0)
}

fn shows_survey(tab: BrowserTab) -> Bool { tab.texts(css(".report h2")) == ["Thrift Head"] }

// The middle of a place in the window, measured from the survey's corner.
fn middle_of(tab: BrowserTab, place: BoundingBox) -> (F64, F64) {
  corner = tab.bounding_box(css(".report"))
  (place.x + place.width / 2.0 - corner.x, place.y + place.height / 2.0 - corner.y)
}

// Puts a finger on a place, whatever part of the survey is there now.
fn touch(tab: BrowserTab, place: BoundingBox) {
  (x, y) = middle_of(tab, place)
  tab.finger_down(css(".report"), x, y)
}

test "on a phone, a late tap where any control was leaves the survey showing" {
  set_time_limit(120s)
  tab = open_game_on_phone(each((390, 800), (844, 390)))
  controls = tab.bounding_boxes(css(".control"))
  expect controls.size == 5
  reach_boat(tab)
  for control in controls {
    wait(50ms)
    touch(tab, control)
    tab.finger_up()
    expect shows_survey(tab)
  }

  wait(2s)
  tab.tap("Next cliff")
  expect tab.texts(css(".tally h1")) == ["Anvil Cove"]
}

// The ways to leave a survey. A key is pressed after some Tabs, which may bring it to a button.
type Press = finger(button: Text) | mouse(button: Text) | key(name: Text, tabs: Int)

fn every_press() -> List<Press> {
  var presses: List<Press> = [:key("escape", 0), :key("r", 0)]
  for i, button in ["All cliffs", "Watch the warden", "Go again", "Next cliff"] {
    presses.extend([:finger(button), :mouse(button), :key("enter", i + 1), :key("space", i + 1)])
  }

  presses
}

fn begin_press(tab: BrowserTab, press: Press) {
  match press {
    :finger(button) => touch(tab, tab.bounding_box(button))
    :mouse(button) => {
      (x, y) = middle_of(tab, tab.bounding_box(button))
      tab.point_at(css(".report"), x, y)
      tab.pointer_down()
    }
    :key(name, tabs) => {
      tab.focus(css(".report h2"))
      for _ in 0..tabs { tab.press("tab") }
      tab.key_down(name)
    }
  }
}

fn end_press(tab: BrowserTab, press: Press) {
  match press {
    :finger(_) => tab.finger_up()
    :mouse(_) => tab.pointer_up()
    :key(name, _) => {
      tab.key_repeat(name)
      tab.key_up(name)
    }
  }
}

// A small window and a way down in bounds make this quicker.
fn open_survey() -> BrowserTab {
  tab = open_game()
  tab.resize(390, 400)
  tab.set_frame_rate(10)
  tab.key_down("space")
  reach_boat(tab)
  tab.key_up("space")
  tab
}

test "no press that begins in a survey's first second takes it away, and a later one does" {
  set_time_limit(5m)
  press = each(every_press())
  tab = open_survey()
  for (pause, length) in [(0ms, 0ms), (0ms, 0ms), (950ms, 2s)] {
    wait(pause)
    begin_press(tab, press)
    wait(length)
    end_press(tab, press)
    expect shows_survey(tab)
  }

  begin_press(tab, press)
  end_press(tab, press)
  expect not shows_survey(tab)
}

test "the buttons of any survey look unready for just its first second" {
  set_time_limit(120s)
  tab = open_game()
  if each(false, true) { call_warden(tab) }
  reach_boat(tab)
  wait(950ms)
  tab.press("escape")
  expect shows_survey(tab) and tab.count(css(".report button:not([disabled])")) == 0
  wait(50ms)
  expect shows_survey(tab) and tab.count(css(".report button[disabled]")) == 0
}

test "the finger that paid out to the boat presses nothing when it's lifted" {
  set_time_limit(120s)
  tab = open_game_on_phone((390, 800))
  tab.finger_down("Pay out", 20.0, 20.0)
  expect becomes_true(20s, () => shows_survey(tab))
  wait(2s)
  tab.finger_up()
  expect shows_survey(tab)
}

test "an early press stays harmless while other keys come, and doesn't hold those up" {
  set_time_limit(120s)
  press = each(
    Press.mouse("Go again"),
    Press.key("escape", 0),
    Press.key("enter", 0),
    Press.key("space", 0),
  )
  tab = open_survey()
  begin_press(tab, press)
  wait(2s)
  tab.press("shift")
  tab.focus("All cliffs")
  end_press(tab, press)
  expect shows_survey(tab)
  tab.press("enter")
  expect tab.count(css(".title")) == 1
}

test "a survey can be scrolled at once, by a key, a wheel or a finger" {
  set_time_limit(120s)
  tab = open_game_on_phone((844, 390))
  reach_boat(tab)
  match each("key", "wheel", "finger") {
    "key" => tab.press("pagedown")
    "wheel" => tab.scroll_by(css(".report h2"), 0.0, 250.0)
    else => {
      tab.finger_down(css(".report"), 400.0, 280.0)
      tab.finger_move(css(".report"), 400.0, 30.0)
    }
  }

  expect becomes_true(900ms, () => tab.bounding_box(css(".report h2")).y < 0.0)
}

test "R goes again from a survey, but not in its first second" {
  set_time_limit(120s)
  tab = open_survey()
  wait(500ms)
  tab.press("escape")
  tab.press("r")
  begin_press(tab, :finger("Go again"))
  wait(2s)
  tab.finger_up()
  expect shows_survey(tab)
  tab.press("r")
  expect tab.texts(css(".tally h1")) == ["Thrift Head"] and tab.texts(css(".time dd")) == ["0.0 s"]
}

// Android's Back button asks that, with no key or pointer.
test "the browser can't close a survey in its first second, but can afterward" {
  set_time_limit(120s)
  tab = open_game()
  reach_boat(tab)
  tab.fire_event(css(".report"), "cancel")
  expect shows_survey(tab)
  wait(1s)
  tab.fire_event(css(".report"), "cancel")
  expect tab.count(css(".title")) == 1
}
