import test_tabs { BrowserTab, css, wait }
import ./playing { hold, lower_to, open_game, points_of, rope_end }

// Which way the climber has gone since hanging at `from`, as -1, 0 or 1 across and down.
fn heading(tab: BrowserTab, from: (Int, Int)) -> (Int, Int) {
  (x, y) = rope_end(tab)
  (((x - from.0) / 30).clamp(-1, 1), ((y - from.1) / 30).clamp(-1, 1))
}

test "each key moves the climber its own way" with test_tabs {
  (key, way) = each(
    ("left", (-1, 0)),
    ("a", (-1, 0)),
    ("right", (1, 0)),
    ("d", (1, 0)),
    ("up", (0, -1)),
    ("w", (0, -1)),
    ("down", (0, 1)),
    ("s", (0, 1)),
  )

  tab = open_game()
  lower_to(tab, 600)
  from = rope_end(tab)
  hold(tab, key, 500ms)
  expect heading(tab, from) == way
}

test "on any layout, seven places keep their moves, and elsewhere only C clips and only Q flicks" {
  places: List<(Text, Move)> = [
    ("KeyW", :haul), ("KeyA", :left), ("KeyS", :pay_out), ("KeyD", :right), ("KeyE", :clip),
    ("KeyC", :clip), ("KeyQ", :flick),
  ]

  var codes: List<Text> = ["Semicolon", "Comma", "Digit1"]
  var typed: List<Text> = [";", "ç", "Control"]
  for letter in "ABCDEFGHIJKLMNOPQRSTUVWXYZ".chars {
    codes.push("Key{letter}")
    typed.push("{letter}")
    typed.push("{letter}".lower_ascii())
  }

  for code in codes {
    for key in typed {
      move = move_for(KeyEvent { code, key })
      if places.first_where(place => place.0 == code) is some(place) {
        expect move == place.1
      } else if key.lower_ascii() == "c" {
        expect move == :clip
      } else if key.lower_ascii() == "q" {
        expect move == :flick
      } else {
        expect move is none
      }
    }
  }
}

test "of two keys for one move, either keeps it going" with test_tabs {
  tab = open_game()
  tab.key_down("down")
  hold(tab, "s", 1s)
  wait(1s)
  expect rope_end(tab).1 > 650
}

test "a kick pays out rope twice as fast, however short the tap" with test_tabs {
  tab = open_game()
  tab.press("space")
  hold(tab, "down", 1800ms)
  expect rope_end(tab).1 > 950
}

test "C clips once however long it's held, and unclips when it's pressed again" with test_tabs {
  tab = open_game("Iron Wall")
  tab.press("c")
  lower_to(tab, 1620)
  expect tab.count(css(".within-reach")) == 1 and tab.count(css(".clipped")) == 0
  expect tab.attribute(css(".within-reach"), "transform") == "translate(1480 1650)"
  expect tab.attribute(css(".within-reach"), "r") == "170"
  hold(tab, "c", 1s)
  expect points_of(tab, ".rope")[1] == (1480, 1650) and tab.count(css(".clipped")) == 1
  expect tab.texts(css(".overview b")) == ["anchor A"] and tab.is_visible("Unclip")
  hold(tab, "c", 100ms)
  expect points_of(tab, ".rope").size == 2 and tab.count(css(".clipped")) == 0
}

test "E clips, as C does" with test_tabs {
  tab = open_game("Iron Wall")
  lower_to(tab, 1620)
  tab.press("e")
  wait(100ms)
  expect tab.texts(css(".overview b")) == ["anchor A"]
}

fn hold_button(tab: BrowserTab, label: Str, time: Duration) {
  tab.point_at(label, 5.0, 5.0)
  tab.pointer_down()
  wait(time)
  tab.pointer_up()
}

test "each button does what it says" with test_tabs {
  set_time_limit(120s)
  tab = open_game("Iron Wall")
  tab.set_frame_rate(10)
  hold(tab, "down", 5500ms)
  wait(500ms)
  hold_button(tab, "Clip", 200ms)
  expect tab.texts(css(".overview b")) == ["anchor A"]
  hold_button(tab, "Unclip", 200ms)
  expect tab.texts(css(".overview b")) == ["the stake"]

  for (label, way) in [
    ("Run left", (-1, 0)), ("Run right", (1, 0)), ("Haul in", (0, -1)), ("Pay out", (0, 1)),
  ] {
    from = rope_end(tab)
    hold_button(tab, label, 500ms)
    expect heading(tab, from) == way
    wait(1s)
  }

  expect (tab.attribute(css(".climber"), "transform") else "").ends_with("scale(1)")
  hold_button(tab, "Kick", 500ms)
  expect (tab.attribute(css(".climber"), "transform") else "").contains("scale(1.4")
}

test "a button acts while it's held, and lets go if the pointer slides off and lifts"
    with test_tabs {
  tab = open_game()
  tab.point_at("Pay out", 5.0, 5.0)
  tab.pointer_down()
  wait(1s)
  tab.point_at(css(".tally"), 5.0, 5.0)
  tab.pointer_up()
  wait(500ms)
  stopped = rope_end(tab)
  wait(1s)
  expect stopped.1 > 400 and rope_end(tab) == stopped
}
