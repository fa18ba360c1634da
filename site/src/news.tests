import test_tabs { BrowserTab, css, open_tab, wait }
import ./coast { cliffs }
import ./playing { call_warden, cliff_button, finish, hold, lower_to, open_game }
import ./warden { Warden }

test "each thing that happens is news once" {
  var descent = Descent(cliffs[3]), warden = Warden(), heard = List<News>()
  while not descent.is_over() {
    controls = warden.decide(descent)
    heard.append(play_tick(edit descent, controls))
  }

  expect heard == [
    :kicked,
    :counted("The Hurdle: 3 chicks."),
    :counted("West Garret: 5 eggs."),
    :kicked,
    :clipped,
    :counted("Second Hurdle: 3 eggs."),
    :counted("East Garret: 4 chicks."),
    :kicked,
    :counted("Last Lodging: 4 eggs."),
  ]
}

test "the page says when the rope flushes a bird that's far above" with test_tabs {
  tab = open_game()
  lower_to(tab, 830)
  wait(2s)
  expect tab.texts(css(".sr-only[role=log] p")) == ["Pink Ledge: 4 eggs."]
  lower_to(tab, 1800)
  hold(tab, "right", 1500ms)
  expect tab.is_visible("Your rope flushed the bird at Pink Ledge.")
}

test "the sound is on at first, plays without a fault, and stays off once it's muted"
    with test_tabs {
  set_time_limit(120s)
  tab = open_tab("/")
  tab.set_frame_rate(10)
  tab.click(cliff_button("Thrift Head"))
  expect tab.attribute("Mute", "aria-pressed") == "false"
  tab.press("space")
  hold(tab, "down", 1500ms)
  wait(2s)
  hold(tab, "right", 2s)
  expect tab.texts(css(".tally dd"))[..2] == ["1 of 3", "1"]

  tab.press("m")
  tab.reload()
  tab.click(cliff_button("Thrift Head"))
  expect tab.attribute("Mute", "aria-pressed") == "true"
}

// A screen reader says only what changes here.
fn spoken(tab: BrowserTab) -> Text { tab.texts(css("main > .sr-only")).join(" ") }

test "a screen reader hears of a nest that's counted again after a restart" with test_tabs {
  tab = open_game()
  for _ in 0..2 {
    expect spoken(tab) == ""
    lower_to(tab, 830)
    wait(2s)
    expect spoken(tab) == "Pink Ledge: 4 eggs."
    tab.press("r")
  }
}

test "a screen reader hears of both nests, when a landing starts two looks at once" with test_tabs {
  tab = open_game("Iron Wall")
  tab.press("space")
  hold(tab, "down", 1500ms)
  wait(2s)
  expect tab.count(css(".tag")) == 2
  expect spoken(tab) == "Left Gatepost: 3 eggs. Right Gatepost: 3 chicks."
}

test "on every cliff, a screen reader has just the counts of this descent" with test_tabs {
  set_time_limit(120s)
  cliff = cliffs[each(0..cliffs.size)]
  tab = open_game(cliff.name)
  tab.set_frame_rate(10)
  for seconds in [12, 9] {
    call_warden(tab)
    for _ in 0..seconds {
      wait(1s)
      for nest in cliff.nests {
        mark = css(".ledge.counted[transform='translate({nest.at.x} {nest.at.y})']")
        expect spoken(tab).contains("{nest.name}: {nest.brood.words()}.") == (tab.count(mark) == 1)
      }
    }
  }

  expect spoken(tab) != ""
}

const pink_ledge_flush = "Your rope flushed the bird at Pink Ledge."

fn flush_pink_ledge(tab: BrowserTab) {
  hold(tab, "down", 6s)
  hold(tab, "right", 1500ms)
  expect tab.texts(css(".toast span")) == [pink_ledge_flush]
}

test "R takes a flush's message away, and flushing the bird again brings it back" with test_tabs {
  tab = open_game()
  flush_pink_ledge(tab)
  tab.press("r")
  expect not tab.is_visible(pink_ledge_flush)
  flush_pink_ledge(tab)
  wait(3s)
  expect not tab.is_visible(pink_ledge_flush)
}

// All that the page shows once some buttons have ended a descent of Thrift Head, near or at the
// boat.
fn screen_after(buttons: [Text], is_finished: Bool, has_news: Bool) -> Text {
  tab = open_game()
  lower_to(tab, 830)
  if has_news { wait(2s) }
  lower_to(tab, 3300)
  if has_news {
    hold(tab, "right", 2s)
    expect tab.is_visible(pink_ledge_flush) and spoken(tab) != ""
  }

  if is_finished { finish(tab) }
  for button in buttons { tab.click(button) }
  screen = tab.screen()
  tab.close()
  screen
}

test "however a descent begins, the page is the same whatever the last one's news" with test_tabs {
  set_time_limit(5m)
  ways: List<(Bool, List<Text>)> = [
    (false, ["Start again"]),
    (false, ["Pause", "Start from the top"]),
    (false, ["Pause", "Watch the warden"]),
    (false, ["Pause", "Watch the warden", "My turn"]),
    (false, ["Pause", "All cliffs"]),
    (false, ["Pause", "All cliffs", cliff_button("Anvil Cove")]),
    (true, ["Go again"]),
    (true, ["Next cliff"]),
    (true, ["Watch the warden"]),
    (true, ["All cliffs", cliff_button("Anvil Cove")]),
  ]

  (is_finished, buttons) = each(ways)
  expect screen_after(buttons, is_finished, true) == screen_after(buttons, is_finished, false)
}
