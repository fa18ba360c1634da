// What's shown over a descent, and where. test/phones.mjs measures its buttons on more screens.
import test_tabs { BrowserTab, css, open_tab }
import ./playing { hold, lower_to, open_game, open_game_on_phone, points_of, press }

with test_tabs

test "the overview shows the same rope as the cliff, and names the spur that it's on" {
  tab = open_game("Anvil Cove")
  lower_to(tab, 2400)
  expect tab.texts(css(".overview b")) == ["the stake"]
  hold(tab, "right", 1500ms)
  expect tab.texts(css(".overview b")) == ["the Anvil"]
  expect points_of(tab, ".rope").size > 2
  expect points_of(tab, ".overview .line") == points_of(tab, ".rope")
  hold(tab, "left", 2500ms)
  expect tab.texts(css(".overview b")) == ["the stake"]
}

test "on a phone, a long name and its number stay clear of the advice and the tools" {
  set_time_limit(120s)
  (width, height) = each((360, 700), (667, 375), (844, 390))
  tab = open_tab("/?cliff=1052")
  tab.resize(width, height)
  expect tab.texts(css(".tally h1")) == ["Thunder Gully, No. 1052"]
  name = tab.bounding_box(css(".tally h1"))
  for other in [".advice", ".tools"] { expect not name.overlaps(tab.bounding_box(css(other))) }
}

test "on the narrowest phone, all of Pause is on the screen" {
  set_time_limit(120s)
  pause = open_game_on_phone((320, 568)).bounding_box("Pause")
  expect pause.x + pause.width <= 320.0
}

fn expect_flick_fits(tab: BrowserTab, width: Int, height: Int) {
  (flick, clip) = (tab.bounding_box("Flick"), tab.bounding_box(css(".clip")))
  expect flick.y == clip.y and 0.0 < flick.x - (clip.x + clip.width) < 10.0
  for other in ["Run left", "Run right", "Pay out", "Haul in", "Kick", css(".tools")] {
    expect not flick.overlaps(tab.bounding_box(other))
  }

  for box in [flick, tab.bounding_box("Run left")] {
    expect 0.0 <= box.x and box.x + box.width <= F64(width)
    expect 0.0 <= box.y and box.y + box.height <= F64(height)
  }
}

test "on a phone, Flick is beside Clip" {
  set_time_limit(120s)
  (width, height) = each((390, 800), (844, 390))
  expect_flick_fits(open_game_on_phone((width, height), cliff: "Iron Wall"), width, height)
}

test "in the narrowest window that has the buttons in a row, they all fit" {
  set_time_limit(120s)
  tab = open_game("Iron Wall")
  tab.resize(704, 600)
  tab.set_frame_rate(10)
  hold(tab, "down", 5500ms)
  press(tab, ["c"])
  expect tab.is_visible("Unclip")
  expect_flick_fits(tab, 704, 600)
}
