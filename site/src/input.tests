import test_tabs { BrowserTab, css, wait }
import ./game { Screen }
import ./playing { call_warden, cliff_button, finish, hold, lower_to, open_game, rope_end }

with test_tabs

// Which way the climber has gone since hanging at `from`, as -1, 0 or 1 across and down.
fn heading(tab: BrowserTab, from: (Int, Int)) -> (Int, Int) {
  (x, y) = rope_end(tab)
  (((x - from.0) / 30).clamp(-1, 1), ((y - from.1) / 30).clamp(-1, 1))
}

test "each key moves the climber its own way" {
  (key, way) = each(
    ("left", (-1, 0)),
    ("a", (-1, 0)),
    ("right", (1, 0)),
    ("d", (1, 0)),
    ("up", (0, -1)),
    ("w", (0, -1)),
    ("down", (0, 1)),
    ("s", (0, 1)),
  )

  tab = open_game()
  lower_to(tab, 600)
  from = rope_end(tab)
  hold(tab, key, 500ms)
  expect heading(tab, from) == way
}

test "E clips, as C does" {
  tab = open_game("Iron Wall")
  lower_to(tab, 1620)
  tab.press("e")
  wait(100ms)
  expect tab.texts(css(".overview b")) == ["anchor A"]
}

fn hold_button(tab: BrowserTab, label: Str, time: Duration) {
  tab.point_at(label, 5.0, 5.0)
  tab.pointer_down()
  wait(time)
  tab.pointer_up()
}

test "each button does what it says" {
  set_time_limit(120s)
  tab = open_game("Iron Wall")
  tab.set_frame_rate(10)
  hold(tab, "down", 5500ms)
  wait(500ms)
  hold_button(tab, "Clip", 200ms)
  expect tab.texts(css(".overview b")) == ["anchor A"]
  hold_button(tab, "Unclip", 200ms)
  expect tab.texts(css(".overview b")) == ["the stake"]

  for (label, way) in [
    ("Run left", (-1, 0)), ("Run right", (1, 0)), ("Haul in", (0, -1)), ("Pay out", (0, 1)),
  ] {
    from = rope_end(tab)
    hold_button(tab, label, 500ms)
    expect heading(tab, from) == way
    wait(1s)
  }

  expect (tab.attribute(css(".climber"), "transform") else "").ends_with("scale(1)")
  hold_button(tab, "Kick", 500ms)
  expect (tab.attribute(css(".climber"), "transform") else "").contains("scale(1.4")
}

// Which screen is showing, and whether the sound is off.
fn situation(tab: BrowserTab) -> (List<Int>, Text?) {
  screens = [".title", ".tally", ".paused", ".report"].map(screen => tab.count(css(screen)))
  (screens, tab.stored(:local, "muted"))
}

// Each of these starts on one of the four screens, at a button that leads to another.
fn open_at(screen: Screen) -> BrowserTab {
  tab = open_game()
  tab.set_frame_rate(10)
  match screen {
    :climbing => tab.focus("Pause")
    :paused => {
      tab.click("Pause")
      tab.focus("Carry on")
    }
    :survey => {
      finish(tab)
      tab.focus("All cliffs")
    }
    :title => {
      tab.click("Pause")
      tab.click("All cliffs")
      tab.focus(cliff_button("Thrift Head"))
    }
  }

  tab
}

test "on every screen, holding a key down leads no further than pressing it" {
  set_time_limit(120s)
  tab = open_at(each(Screen.all))
  key = each("escape", "enter", "p", "r", "m")
  tab.key_down(key)
  after_one_press = situation(tab)
  for repeats in 0..6 {
    if repeats >= 3 { tab.press("shift") }
    tab.key_repeat(key)
    expect situation(tab) == after_one_press
  }
}

test "a key that's held from the climb does nothing to a pause that comes meanwhile" {
  tab = open_game()
  key = each("space", "enter", "down", "c")
  tab.key_down(key)
  tab.click("Pause")
  tab.key_repeat(key)
  tab.key_up(key)
  expect tab.is_visible("Carry on")
}

// What the page shows after a key or a button is pressed partway down a cliff, or at its boat.
fn screen_after(screen: Screen, is_watching: Bool, press: fn(BrowserTab)) -> Text {
  tab = open_game()
  tab.set_frame_rate(10)
  if is_watching { call_warden(tab) }
  hold(tab, "down", 1s)
  if screen == :paused { tab.click("Pause") }
  if screen == :survey { finish(tab) }
  press(tab)
  shown = tab.screen()
  tab.close()
  shown
}

test "on each screen, P and R do just what their buttons do" {
  set_time_limit(120s)
  (screen, is_watching, key, button) = each(
    (Screen.climbing, false, "p", "Pause"),
    (Screen.climbing, false, "r", "Start again"),
    (Screen.climbing, true, "r", "My turn"),
    (Screen.paused, false, "p", "Carry on"),
    (Screen.paused, true, "p", "Carry on"),
    (Screen.paused, false, "r", "Start from the top"),
    (Screen.paused, true, "r", "Start from the top"),
    (Screen.survey, false, "r", "Go again"),
    (Screen.survey, true, "r", "My turn"),
  )

  expect screen_after(screen, is_watching, tab => tab.press(key))
    == screen_after(screen, is_watching, tab => tab.click(button))
}

test "a key that has no button on a screen does nothing there" {
  set_time_limit(120s)
  (screen, key) = each(
    (Screen.title, "r"),
    (Screen.title, "p"),
    (Screen.paused, "m"),
    (Screen.paused, "alt+r"),
    (Screen.survey, "p"),
    (Screen.survey, "m"),
  )

  tab = open_at(screen)
  before = situation(tab)
  tab.press(key)
  expect situation(tab) == before
}
