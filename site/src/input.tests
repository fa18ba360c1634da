import test_tabs { BrowserTab, css, wait }
import ./playing { hold, lower_to, open_game, rope_end }

with test_tabs

// Which way the climber has gone since hanging at `from`, as -1, 0 or 1 across and down.
fn heading(tab: BrowserTab, from: (Int, Int)) -> (Int, Int) {
  (x, y) = rope_end(tab)
  (((x - from.0) / 30).clamp(-1, 1), ((y - from.1) / 30).clamp(-1, 1))
}

test "each key moves the climber its own way" {
  (key, way) = each(
    ("left", (-1, 0)),
    ("a", (-1, 0)),
    ("right", (1, 0)),
    ("d", (1, 0)),
    ("up", (0, -1)),
    ("w", (0, -1)),
    ("down", (0, 1)),
    ("s", (0, 1)),
  )

  tab = open_game()
  lower_to(tab, 600)
  from = rope_end(tab)
  hold(tab, key, 500ms)
  expect heading(tab, from) == way
}

test "E clips, as C does" {
  tab = open_game("Iron Wall")
  lower_to(tab, 1620)
  tab.press("e")
  wait(100ms)
  expect tab.texts(css(".overview b")) == ["anchor A"]
}

fn hold_button(tab: BrowserTab, label: Str, time: Duration) {
  tab.point_at(label, 5.0, 5.0)
  tab.pointer_down()
  wait(time)
  tab.pointer_up()
}

test "each button does what it says" {
  set_time_limit(120s)
  tab = open_game("Iron Wall")
  tab.set_frame_rate(10)
  hold(tab, "down", 5500ms)
  wait(500ms)
  hold_button(tab, "Clip", 200ms)
  expect tab.texts(css(".overview b")) == ["anchor A"]
  hold_button(tab, "Unclip", 200ms)
  expect tab.texts(css(".overview b")) == ["the stake"]

  for (label, way) in [
    ("Run left", (-1, 0)), ("Run right", (1, 0)), ("Haul in", (0, -1)), ("Pay out", (0, 1)),
  ] {
    from = rope_end(tab)
    hold_button(tab, label, 500ms)
    expect heading(tab, from) == way
    wait(1s)
  }

  expect (tab.attribute(css(".climber"), "transform") else "").ends_with("scale(1)")
  hold_button(tab, "Kick", 500ms)
  expect (tab.attribute(css(".climber"), "transform") else "").contains("scale(1.4")
}
