import test_tabs { BrowserTab, css, wait }
import ./playing { call_warden, cliff_button, finish, hold, lower_to, open_game, rope_end }

with test_tabs

test "R starts the cliff again" {
  tab = open_game()
  lower_to(tab, 830)
  hold(tab, "right", 2s)
  expect tab.count(css(".flushed")) == 1
  tab.press("r")
  expect rope_end(tab) == (1500, 200) and tab.texts(css(".tally dd")) == ["0 of 3", "0", "0.0 s"]
}

test "P carries on from a pause, and R starts from the top" {
  tab = open_game()
  hold(tab, "down", 2s)
  tab.press("p")
  end = rope_end(tab)
  wait(5s)
  tab.press("p")
  expect not tab.is_visible("Carry on")
  expect rope_end(tab) == end and tab.texts(css(".time dd")) == ["2.0 s"]

  tab.key_down("p")
  for _ in 0..3 { tab.key_repeat("p") }
  expect tab.is_visible("Carry on")
  tab.key_up("p")
  tab.press("r")
  expect not tab.is_visible("Carry on")
  expect rope_end(tab) == (1500, 200) and tab.texts(css(".time dd")) == ["0.0 s"]
}

test "a new press of Escape closes the pause, and the survey" {
  tab = open_game()
  tab.press("escape")
  expect tab.is_visible("Carry on")
  tab.press("escape")
  expect not tab.is_visible("Carry on")
  finish(tab)
  tab.press("escape")
  expect tab.count(css(".title")) == 1
}

// Which screen is showing, and whether the sound is off.
pub fn situation(tab: BrowserTab) -> (List<Int>, Text?) {
  screens = [".title", ".tally", ".paused", ".report"].map(screen => tab.count(css(screen)))
  (screens, tab.stored(:local, "muted"))
}

// Each of these starts on one of the four screens, at a button that leads to another.
pub fn open_at(screen: Screen) -> BrowserTab {
  tab = open_game()
  tab.set_frame_rate(10)
  match screen {
    :climbing => tab.focus("Pause")
    :paused => {
      tab.click("Pause")
      tab.focus("Carry on")
    }
    :survey => {
      finish(tab)
      tab.focus("All cliffs")
    }
    :title => {
      tab.click("Pause")
      tab.click("All cliffs")
      tab.focus(cliff_button("Thrift Head"))
    }
  }

  tab
}

// What the page shows after a key or a button is pressed partway down a cliff, or at its boat.
fn screen_after(screen: Screen, is_watching: Bool, press: fn(BrowserTab)) -> Text {
  tab = open_game()
  tab.set_frame_rate(10)
  if is_watching { call_warden(tab) }
  hold(tab, "down", 1s)
  if screen == :paused { tab.click("Pause") }
  if screen == :survey { finish(tab) }
  press(tab)
  shown = tab.screen()
  tab.close()
  shown
}

test "on each screen, P and R do just what their buttons do" {
  set_time_limit(120s)
  (screen, is_watching, key, button) = each(
    (Screen.climbing, false, "p", "Pause"),
    (Screen.climbing, false, "r", "Start again"),
    (Screen.climbing, true, "r", "My turn"),
    (Screen.paused, false, "p", "Carry on"),
    (Screen.paused, true, "p", "Carry on"),
    (Screen.paused, false, "r", "Start from the top"),
    (Screen.paused, true, "r", "Start from the top"),
    (Screen.survey, false, "r", "Go again"),
    (Screen.survey, true, "r", "My turn"),
  )

  expect screen_after(screen, is_watching, tab => tab.press(key))
    == screen_after(screen, is_watching, tab => tab.click(button))
}

test "a key that has no button on a screen does nothing there" {
  set_time_limit(120s)
  (screen, key) = each(
    (Screen.title, "r"),
    (Screen.title, "p"),
    (Screen.paused, "m"),
    (Screen.paused, "alt+r"),
    (Screen.survey, "p"),
    (Screen.survey, "m"),
  )

  tab = open_at(screen)
  before = situation(tab)
  tab.press(key)
  expect situation(tab) == before
}
