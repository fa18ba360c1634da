// Helpers for the tests that play the game in a page.
import test_tabs { BrowserTab, becomes_true, css, open_blank_tab, open_tab, wait }
import ./cliff { Cliff }
import ./climber { Climber }
import ./geometry { Point }
import ./vector { Vector }
import ./warden

pub const refusal = "Uncharted cliffs are numbered 1000 to 3999."

// The corners of a path that's made of straight lines.
pub fn points_of(tab: BrowserTab, selector: Str) -> List<(Int, Int)> {
  path = tab.attribute(css(selector), "d") else panic("{selector} has no path")
  path.replace("M", "").split('L').list().map(pair => {
    (x, y) = pair.cut(' ')
    (x.to_int() else panic("bad x"), (y else "").to_int() else panic("bad y"))
  })
}

pub fn rope_end(tab: BrowserTab) -> (Int, Int) {
  points_of(tab, ".rope").last() else panic("there's no rope")
}

// What the overview says that the climber is swinging from.
pub fn caption(tab: BrowserTab) -> Text { tab.texts(css(".overview p")).join("") }

pub fn hold(tab: BrowserTab, key: Str, time: Duration) { hold_all(tab, [key], time) }

fn hold_all(tab: BrowserTab, keys: [Str], time: Duration) {
  for key in keys { tab.key_down(key) }
  wait(time)
  for key in keys { tab.key_up(key) }
}

// Presses some keys in one tick, and lets that tick pass.
pub fn press(tab: BrowserTab, keys: [Str]) {
  for key in keys { tab.press(key) }
  wait(100ms)
}

pub fn cliff_button(name: Str) -> Text { css(".title button", showing: name) }

// The sound is off, since it would move a test from the simulated browser to a slower, real one.
pub fn open_title() -> BrowserTab {
  tab = open_tab("/")
  tab.set_frame_rate(20)
  tab.store(:local, "muted", "true")
  tab
}

pub fn open_game(cliff: Str = "Thrift Head") -> BrowserTab {
  tab = open_title()
  tab.click(cliff_button(cliff))
  tab
}

pub fn open_phone(size: (Int, Int), address: Str = "/") -> BrowserTab {
  tab = open_blank_tab()
  tab.add_touch_screen()
  tab.resize(size.0, size.1)
  tab.visit(address)
  tab.set_frame_rate(10)
  tab
}

pub fn open_game_on_phone(size: (Int, Int), cliff: Str = "Thrift Head") -> BrowserTab {
  tab = open_phone(size)
  tab.tap(cliff_button(cliff))
  tab
}

pub fn type_number(tab: BrowserTab, text: Str) {
  tab.type("Cliff number", text)
  tab.click("Start")
}

pub fn call_warden(tab: BrowserTab) {
  tab.click("Pause")
  tab.click("Watch the warden")
}

// This ends once the warden's survey can be left.
pub fn watch_to_the_boat(tab: BrowserTab) {
  tab.set_frame_rate(10)
  call_warden(tab)
  await_survey(tab)
  wait(1s)
}

// This ends just as the survey appears.
pub fn await_survey(tab: BrowserTab, limit: Duration = 60s) {
  expect becomes_true(limit, () => tab.count(css(".report")) == 1)
}

// The number that's shown with the name of the cliff being climbed.
pub fn number_shown(tab: BrowserTab) -> Int? {
  (try (try tab.texts(css(".tally h1")).first()).cut_text(", No. ").1).to_int()
}

// Pays out rope until the climber is at least this far down, and comes to a stop.
pub fn lower_to(tab: BrowserTab, y: Int) {
  tab.key_down("down")
  while rope_end(tab).1 < y { wait(50ms) }
  tab.key_up("down")
  wait(500ms)
}

// With a walk down to the boat after it, this earns three stars.
pub fn count_thrift_head(tab: BrowserTab) {
  lower_to(tab, 800)
  wait(1s)
  lower_to(tab, 1650)
  hold(tab, "left", 1100ms)
  wait(2s)
  hold(tab, "right", 1100ms)
  lower_to(tab, 2600)
  hold(tab, "right", 900ms)
  wait(3s)
}

// Follows the warden's route by the arrow keys, until this many nests are counted.
pub fn count_nests(tab: BrowserTab, cliff: Cliff, nests: Int) {
  var climber = Climber { at: Vector { x: F64(cliff.stake.x), y: 200.0 } }, target = Vector {}
  for leg in cliff.route {
    if leg is :go(x, y) { target = Vector.of(Point { x, y }) }
    loop {
      counted = tab.count(css(".tag"))
      if counted == nests { return }
      if leg is :go(..) and warden.has_reached(climber, target) { break }
      if leg is :look(nest) and counted > nest { break }
      path = points_of(tab, ".rope").map(((x, y)) => Point { x, y })
      at = Vector.of(path[path.size - 1])
      climber = Climber { at, velocity: (at - climber.at) * 20.0 }
      controls = warden.steer(climber, path[path.size - 2], target)
      keys = [["left", "", "right"][controls.run + 1], ["up", "", "down"][controls.feed + 1]]
      hold_all(tab, keys.filter(key => key != ""), 50ms)
    }
  }
}

// This ends just as the survey appears.
pub fn reach_boat(tab: BrowserTab) {
  tab.key_down("down")
  await_survey(tab)
  tab.key_up("down")
}

// This ends once the survey can be left.
pub fn finish(tab: BrowserTab) {
  reach_boat(tab)
  wait(1s)
}

// The rectangles of the swept area as it's drawn, each as its left, top and right.
pub fn swept_strips(tab: BrowserTab) -> List<(Int, Int, Int)> {
  path = tab.attribute(css(".swept"), "d") else ""
  path.split('M').list().filter_map(strip => {
    numbers =
      strip.replace("H", " ").replace("v", " ").words().list().filter_map(word => word.to_int())
    (left, top, right) = (try numbers.get(0), try numbers.get(1), try numbers.get(2))
    expect strip == "{left} {top}H{right}v10H{left}Z"
    (left, top, right)
  })
}
