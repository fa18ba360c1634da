// Flicking the rope out of a clip, as it's done on the page.
import test_tabs { BrowserTab, becomes_true, css, wait }
import ./playing {
  await_survey, call_warden, caption, hold, lower_to, open_game, open_game_on_phone, open_title,
  points_of, press, reach_boat, rope_end, type_number,
}

with test_tabs

fn looks_ready(tab: BrowserTab, button: Str) -> Bool {
  (tab.attribute(button, "class") else "").words().list().has("ready")
}

// Goes straight down Iron Wall, clips anchor A, and stops this far down.
fn below_anchor_a(y: Int) -> BrowserTab {
  tab = open_game("Iron Wall")
  lower_to(tab, 1620)
  press(tab, ["c"])
  lower_to(tab, y)
  expect caption(tab) == "Swinging from anchor A"
  tab
}

fn story_at_the_boat(tab: BrowserTab) -> Text {
  reach_boat(tab)
  tab.texts(css(".story")).join("")
}

test "Q takes the rope out of a clip that C can't reach, and leaves the climber in place" {
  tab = below_anchor_a(2600)
  end = rope_end(tab)
  expect looks_ready(tab, "Flick") and not looks_ready(tab, "Clip")
  press(tab, [each("c", "e")])
  expect caption(tab) == "Swinging from anchor A"
  press(tab, ["q"])
  expect caption(tab) == "Swinging from the stake" and tab.count(css(".clipped")) == 0
  expect not looks_ready(tab, "Flick")
  for rope in [".rope", ".overview .line"] { expect points_of(tab, rope) == [(1500, 0), end] }
  expect tab.texts(css(".tally dd"))[1] == "0"
  expect story_at_the_boat(tab) == "The rope clipped to anchor A, unclipped from anchor A."
}

test "each press of Q undoes one clip, however long it's held" {
  tab = below_anchor_a(2850)
  while tab.count(css(".within-reach")) == 0 { hold(tab, "right", 50ms) }
  press(tab, ["c"])
  lower_to(tab, 3500)
  expect caption(tab) == "Swinging from anchor C"

  tab.key_down("q")
  for _ in 0..4 {
    wait(500ms)
    tab.key_repeat("q")
    expect caption(tab) == "Swinging from anchor A"
  }

  tab.key_up("q")
  press(tab, ["q"])
  expect caption(tab) == "Swinging from the stake"
  rope = points_of(tab, ".rope")
  press(tab, ["q"])
  expect points_of(tab, ".rope") == rope
  expect story_at_the_boat(tab)
    == "The rope clipped to anchor A, clipped to anchor C, unclipped from anchor C, unclipped from anchor A."
}

fn is_airborne(tab: BrowserTab) -> Bool {
  not (tab.attribute(css(".climber"), "transform") else "").ends_with("scale(1)")
}

test "Q does nothing in the air, and isn't kept for the landing" {
  tab = below_anchor_a(2600)
  press(tab, ["space"])
  expect is_airborne(tab) and not looks_ready(tab, "Flick")
  tab.key_down("q")
  wait(2s)
  tab.key_repeat("q")
  wait(500ms)
  expect not is_airborne(tab) and caption(tab) == "Swinging from anchor A"
  expect looks_ready(tab, "Flick")
  tab.key_up("q")
  press(tab, ["q"])
  expect caption(tab) == "Swinging from the stake"
}

// What the survey says of the nests, once these keys have been pressed halfway through the look at
// Rust Streak.
fn findings_after(keys: [Str]) -> List<Text> {
  tab = below_anchor_a(2400)
  expect tab.count(css(".look")) == 1
  press(tab, keys)
  expect tab.count(css(".look")) == 1 and tab.count(css(".clipped")) == 1 - keys.size
  wait(1s)
  reach_boat(tab)
  findings = tab.texts(css(".finding"))
  tab.close()
  findings
}

test "a flick halfway through a look doesn't put off the count" {
  set_time_limit(120s)
  findings = findings_after(["q"])
  expect findings[2].starts_with("6 eggs, counted at") and findings == findings_after([])
}

test "a flicked anchor can be clipped again" {
  tab = below_anchor_a(2400)
  press(tab, ["q"])
  tab.key_down("up")
  expect becomes_true(10s, () => tab.count(css(".within-reach")) == 1)
  tab.key_up("up")
  expect caption(tab) == "Swinging from the stake"
  press(tab, ["c"])
  expect caption(tab) == "Swinging from anchor A"
}

test "Q doesn't start the clock" {
  tab = open_game("Iron Wall")
  hold(tab, "q", 1s)
  expect tab.texts(css(".time dd")) == ["0.0 s"] and tab.count(css(".advice")) == 1
}

test "Q does nothing during a pause, or after it" {
  tab = below_anchor_a(2600)
  tab.click("Pause")
  expect tab.count(css(".flick")) == 1 and tab.count(css(".flick.ready")) == 0
  press(tab, ["q"])
  tab.key_down("q")
  tab.click("Carry on")
  tab.key_repeat("q")
  wait(500ms)
  expect caption(tab) == "Swinging from anchor A" and looks_ready(tab, "Flick")
}

// The warden's survey, with these keys pressed once anchor A is clipped, and again at the boat.
fn wardens_survey(keys: [Str]) -> List<Text> {
  tab = open_game("Iron Wall")
  tab.set_frame_rate(10)
  call_warden(tab)
  expect becomes_true(30s, () => caption(tab) == "Swinging from anchor A")
  press(tab, keys)
  await_survey(tab, limit: 30s)
  wait(1s)
  press(tab, keys)
  survey = tab.texts(css(".report"))
  tab.close()
  survey
}

test "Q does nothing to the warden, or to a survey" {
  set_time_limit(120s)
  survey = wardens_survey(["q"])
  expect survey.size == 1 and survey == wardens_survey([])
}

test "with C in the same tick, Q is ignored" {
  tab = below_anchor_a(1700)
  keys = each(["c", "q"], ["q", "c"])
  press(tab, keys)
  expect caption(tab) == "Swinging from the stake"
  press(tab, keys)
  wait(1s)
  expect caption(tab) == "Swinging from anchor A"
}

test "Flick is unready while the rope is on a spur below the clip, and ready once it's off" {
  tab = open_game("The Minster")
  lower_to(tab, 2780)
  tab.key_down("right")
  expect becomes_true(5s, () => tab.count(css(".within-reach")) == 1)
  press(tab, ["c"])
  tab.key_up("right")
  lower_to(tab, 4200)
  tab.key_down("right")
  expect becomes_true(10s, () => caption(tab) == "Swinging from the Bishop")
  press(tab, ["q"])
  expect tab.count(css(".clipped")) == 1 and not looks_ready(tab, "Flick")
  tab.key_up("right")
  hold(tab, "left", 1s)
  expect tab.count(css(".clipped")) == 1 and looks_ready(tab, "Flick")
  press(tab, ["q"])
  expect tab.count(css(".clipped")) == 0
}

test "only a cliff with anchors has a Flick button" {
  expect open_game("Iron Wall").is_visible("Flick")
  expect not open_game("Thrift Head").is_visible("Flick")
  tab = open_title()
  type_number(tab, "1000")
  expect tab.is_visible("Kick") and not tab.is_visible("Flick")
}

test "on a phone, a tap on Flick does what Q does" {
  set_time_limit(120s)
  tab = open_game_on_phone(each((390, 800), (844, 390)), cliff: "Iron Wall")
  hold(tab, "down", 5500ms)
  tab.tap("Clip")
  hold(tab, "down", 3700ms)
  wait(500ms)
  expect 2550 < rope_end(tab).1 < 2650 and looks_ready(tab, "Flick")
  tab.tap("Flick")
  expect story_at_the_boat(tab) == "The rope clipped to anchor A, unclipped from anchor A."
}
