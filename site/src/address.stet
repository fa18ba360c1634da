// The page's address names the uncharted cliff that the player is on, so that it can be shared.
import browser
import router
import ./game

live number = if game.screen != :title and game.place is :uncharted(shown) { shown } else { none }

// An address is read once, as the page opens. From then on it follows the game.
var is_read = false

task follow_game {
  restart on @number, router.url

  if not @is_read {
    @is_read = true
    if router.query("cliff") is some(text) { game.start_numbered(text) }
  }

  if @number is some(number) {
    if router.url != "/?cliff={number}" { router.replace("/?cliff={number}") }
  } else if router.query("cliff") is not none {
    router.replace("/")
  }
}

pub fn link() -> Text { window.origin + router.url }
