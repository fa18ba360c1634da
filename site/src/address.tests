import test_tabs { BrowserTab, css, open_tab, role, wait }
import ./playing {
  cliff_button, finish, hold, number_shown, open_game, open_title, points_of, reach_boat, refusal,
  type_number, watch_to_the_boat,
}

with test_tabs

fn open_link(address: Str) -> BrowserTab {
  tab = open_title()
  tab.visit(address)
  tab.set_frame_rate(10)
  tab
}

// All that's drawn of a cliff at its start, and then what the warden finds in its nests.
fn cliff_seen(tab: BrowserTab) -> List<Text> {
  wait(1s)
  expect tab.texts(css(".time dd")) == ["0.0 s"] and points_of(tab, ".rope")[1].1 == 200
  var seen: List<Text> = [tab.address(), tab.screen()]
  for (selector, name) in [
    ("main", "class"), (".rope", "d"), (".cracks", "d"), (".ledge:nth-child(2)", "transform"),
  ] {
    seen.push(tab.attribute(css(selector), name) else panic("{selector} has no {name}"))
  }

  watch_to_the_boat(tab)
  seen + [tab.screen()]
}

test "2417 is the same cliff when it's typed, opened, come to next, or reloaded" {
  set_time_limit(120s)
  typed = open_title()
  type_number(typed, " 2417 ")
  expect number_shown(typed) == 2417 and typed.address() == "/?cliff=2417"
  expected = cliff_seen(typed)
  typed.close()

  way = each("opened", "next", "reloaded")
  tab = if way == "opened" {
    open_tab("/?cliff=2417", browser: "new")
  } else {
    open_link("/?cliff=2416")
  }

  if way != "opened" {
    watch_to_the_boat(tab)
    expect tab.address() == "/?cliff=2416"
    tab.click("Next cliff")
  }

  if way == "reloaded" {
    hold(tab, "down", 8s)
    tab.reload()
  }

  tab.store(:local, "muted", "true")
  expect cliff_seen(tab) == expected
}

test "a bad number in the address gives the title and the refusal" {
  tab = open_link("/?cliff={each("4000", "gull", "")}")
  expect tab.count(css(".title")) == 1 and tab.is_visible(refusal) and tab.address() == "/"
  tab.click(cliff_button("Thrift Head"))
  expect not tab.is_visible(refusal) and tab.address() == "/"
}

test "on a small screen, the refusal of an address is in view" {
  tab = open_title()
  tab.resize(844, 390)
  tab.visit("/?cliff=4000")
  (words, title) = (tab.bounding_box(role(:alert)), tab.bounding_box(css(".title")))
  expect title.y <= words.y and words.y + words.height <= title.y + title.height
}

test "an address ends with its cliff, whatever else it came with, and any other is left alone" {
  expect open_link("/?cliff=%202417&from=chat#top").address() == "/?cliff=2417"
  expect open_link("/?from=chat").address() == "/?from=chat"
}

test "a survey's link can be copied, and the address follows the game from there" {
  set_time_limit(120s)
  tab = open_link("/?cliff=2417")
  reach_boat(tab)
  expect tab.is_disabled("Copy link")
  wait(1s)
  tab.click("Copy link")
  link = tab.copied() else ""
  expect link.starts_with("http") and link.ends_with("/?cliff=2417")
  expect tab.texts(css(".report [role=status]")) == ["Link copied."]

  tab.click("Next cliff")
  expect not tab.is_visible("Link copied.") and tab.address() == "/?cliff=2418"
  watch_to_the_boat(tab)
  expect tab.is_visible("Copy link") and not tab.is_visible("Link copied.")
  tab.click("My turn")
  tab.click("Pause")
  expect tab.address() == "/?cliff=2418"
  tab.click("All cliffs")
  expect tab.address() == "/"
}

test "the five have no link to copy" {
  tab = open_game()
  finish(tab)
  expect not tab.is_visible("Copy link") and tab.address() == "/"
}
