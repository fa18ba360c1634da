// Playing with more than one finger on the screen.
import test_tabs { BrowserTab, css, open_blank_tab, wait }
import ./playing { rope_end }

with test_tabs

// The left thumb is the first finger, which is the default.
const right_thumb = 2

fn open_3417(size: (Int, Int)) -> BrowserTab {
  tab = open_blank_tab()
  tab.add_touch_screen()
  tab.resize(size.0, size.1)
  tab.visit("/?cliff=3417")
  tab.set_frame_rate(10)
  tab
}

fn expect_going_down(tab: BrowserTab, is_going: Bool) {
  expect (tab.count(css(".pay_out.down")) == 1) == is_going
  wait(300ms)
  before = rope_end(tab).1
  wait(200ms)
  expect (rope_end(tab).1 > before) == is_going
}

test "a thumb that misses its button and slides doesn't stop the other from paying out" {
  set_time_limit(120s)
  tab = open_3417(each((390, 800), (844, 390)))
  (slide, is_held_first) = each((20.0, false), (60.0, false), (20.0, true), (60.0, true))
  button = tab.bounding_box("Run right")
  (x, y) = (button.x + button.width + 25.0, button.y + 20.0)
  if is_held_first { tab.finger_down("Pay out", 20.0, 20.0, finger: right_thumb) }
  tab.finger_down(css("main"), x, y)
  tab.finger_move(css("main"), x, y - slide)
  if not is_held_first { tab.finger_down("Pay out", 20.0, 20.0, finger: right_thumb) }
  expect_going_down(tab, true)
  tab.finger_up(right_thumb)
  expect_going_down(tab, false)
}
