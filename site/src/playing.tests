// Helpers for the tests that play the game in a page.
import test_tabs { BrowserTab, css, wait }

// The corners of a path that's made of straight lines.
pub fn points_of(tab: BrowserTab, selector: Str) -> List<(Int, Int)> {
  path = tab.attribute(css(selector), "d") else panic("{selector} has no path")
  path.replace("M", "").split('L').list().map(pair => {
    (x, y) = pair.cut(' ')
    (x.to_int() else panic("bad x"), (y else "").to_int() else panic("bad y"))
  })
}

pub fn rope_end(tab: BrowserTab) -> (Int, Int) {
  points_of(tab, ".rope").last() else panic("there's no rope")
}

pub fn hold(tab: BrowserTab, key: Str, time: Duration) {
  tab.key_down(key)
  wait(time)
  tab.key_up(key)
}
