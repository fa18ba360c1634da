// Playing with more than one finger on the screen.
import test_tabs { BrowserTab, becomes_true, css, wait }
import ./playing { call_warden, hold, open_phone, rope_end }

with test_tabs

// The left thumb is the first finger, which is the default.
const right_thumb = 2

fn open_3417(size: (Int, Int)) -> BrowserTab { open_phone(size, address: "/?cliff=3417") }

fn expect_going_down(tab: BrowserTab, is_going: Bool) {
  expect (tab.count(css(".pay_out.down")) == 1) == is_going
  wait(300ms)
  before = rope_end(tab).1
  wait(200ms)
  expect (rope_end(tab).1 > before) == is_going
}

test "a thumb that misses its button and slides doesn't stop the other from paying out" {
  set_time_limit(120s)
  tab = open_3417(each((390, 800), (844, 390)))
  (slide, is_held_first) = each((20.0, false), (60.0, false), (20.0, true), (60.0, true))
  button = tab.bounding_box("Run right")
  (x, y) = (button.x + button.width + 25.0, button.y + 20.0)
  if is_held_first { tab.finger_down("Pay out", 20.0, 20.0, finger: right_thumb) }
  tab.finger_down(css("main"), x, y)
  tab.finger_move(css("main"), x, y - slide)
  if not is_held_first { tab.finger_down("Pay out", 20.0, 20.0, finger: right_thumb) }
  expect_going_down(tab, true)
  tab.finger_up(right_thumb)
  expect_going_down(tab, false)
}

fn flush_a_bird(tab: BrowserTab) {
  for key in ["down", "left"] { tab.key_down(key) }
  expect becomes_true(20s, () => tab.count(css(".toast")) == 1)
  for key in ["down", "left"] { tab.key_up(key) }
}

// No time passes, so the advice or the message stays for the whole test.
test "wherever one finger lands, and whichever way it slides, another's press works" {
  set_time_limit(5m)
  (size, notice) = each(((390, 800), ".advice"), ((844, 390), ".toast"))
  tab = open_3417(size)
  if notice == ".toast" { flush_a_bird(tab) }
  for part in [".scene", ".bar", ".tally", ".overview", ".tools", ".pad", ".kick", notice] {
    if not tab.is_visible(css(part)) { continue }
    box = tab.bounding_box(css(part))
    (x, y) = (box.x + box.width / 2.0, box.y + box.height / 2.0)
    for (across, down) in [(0.0, 30.0), (-30.0, 0.0)] {
      tab.finger_down(css("main"), x, y)
      tab.finger_move(css("main"), x + across, y + down)
      tab.finger_down("Pay out", 20.0, 20.0, finger: right_thumb)
      expect (part, tab.count(css(".pay_out.down"))) == (part, 1)
      for finger in [1, right_thumb] { tab.finger_up(finger) }
      expect tab.count(css(".down")) == 0
    }
  }
}

fn expect_to_scroll(tab: BrowserTab, panel: Str, heading: Str) {
  before = tab.bounding_box(heading).y
  tab.finger_down(panel, 100.0, 200.0)
  tab.finger_move(panel, 100.0, 50.0)
  tab.finger_up()
  expect tab.bounding_box(heading).y < before
}

test "the pause and the title scroll by touch" {
  set_time_limit(120s)
  tab = open_3417((568, 320))
  tab.tap("Pause")
  wait(500ms)
  expect_to_scroll(tab, css(".paused"), css(".paused h2"))
  tab.tap("All cliffs")
  expect_to_scroll(tab, css(".title"), css(".title h1"))
}

fn tap_with_left_thumb(tab: BrowserTab, button: Str) {
  tab.finger_down(button, 15.0, 15.0)
  tab.finger_up()
}

test "Mute, Pause and Start again each act once a tap, while the other thumb pays out" {
  set_time_limit(120s)
  tab = open_3417(each((390, 800), (844, 390)))
  tab.finger_down("Pay out", 20.0, 20.0, finger: right_thumb)
  tap_with_left_thumb(tab, "Mute")
  expect_going_down(tab, true)
  expect tab.attribute("Mute", "aria-pressed") == "true"

  tap_with_left_thumb(tab, "Pause")
  paused_at = tab.texts(css(".time dd"))
  tab.finger_up(right_thumb)
  wait(500ms)
  expect tab.is_visible("Carry on") and tab.texts(css(".time dd")) == paused_at

  tab.tap("Carry on")
  tab.finger_down("Pay out", 20.0, 20.0, finger: right_thumb)
  expect_going_down(tab, true)
  tap_with_left_thumb(tab, "Start again")
  expect_going_down(tab, false)
  tab.finger_up(right_thumb)
  wait(200ms)
  expect rope_end(tab).1 == 200 and tab.texts(css(".time dd")) == ["0.0 s"]

  tab.finger_down("Pay out", 20.0, 20.0, finger: right_thumb)
  expect_going_down(tab, true)
  expect tab.attribute("Mute", "aria-pressed") == "true"
}

// All that the page shows once a button has been pressed.
fn outcome(button: Str, way: Way) -> Text {
  tab = open_3417((390, 800))
  tab.store(:local, "muted", "true")
  if button == "Dismiss" { flush_a_bird(tab) } else { hold(tab, "down", 300ms) }
  if button == "My turn" { call_warden(tab) }
  if way == :second_finger {
    tab.finger_down(css("main"), 10.0, 600.0, finger: right_thumb)
  }

  if button is "Carry on" | "Watch the warden" { tab.press("p") }
  if way == :mouse { tab.click(button) } else { tap_with_left_thumb(tab, button) }
  if way == :second_finger { tab.finger_up(right_thumb) }
  wait(300ms)
  shown = tab.screen()
  tab.close()
  shown
}

type Way = mouse | only_finger | second_finger

test "a tap on a button does just what a click does, with or without another finger down" {
  set_time_limit(3m)
  button =
    each("Mute", "Start again", "Pause", "My turn", "Dismiss", "Carry on", "Watch the warden")
  clicked = outcome(button, :mouse)
  expect outcome(button, :only_finger) == clicked
  expect outcome(button, :second_finger) == clicked
}

test "a tap counts if the other thumb lands or lifts in the middle of it" {
  set_time_limit(120s)
  tab = open_3417((390, 800))
  for is_muted in [true, false] {
    if is_muted { tab.finger_down("Pay out", 20.0, 20.0, finger: right_thumb) }
    tab.finger_down("Mute", 20.0, 20.0)
    if not is_muted { tab.finger_down("Pay out", 20.0, 20.0, finger: right_thumb) }
    tab.finger_up(right_thumb)
    tab.finger_up()
    expect tab.attribute("Mute", "aria-pressed") == "{is_muted}"
  }
}

test "a finger that slides from one button to another presses neither" {
  set_time_limit(120s)
  tab = open_3417((390, 800))
  tab.finger_down("Pay out", 20.0, 20.0, finger: right_thumb)
  tab.finger_down("Mute", 20.0, 20.0)
  tab.finger_move("Pause", 20.0, 20.0)
  tab.finger_up()
  expect_going_down(tab, true)
  expect tab.attribute("Mute", "aria-pressed") == "false"
}
