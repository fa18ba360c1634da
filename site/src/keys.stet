// What each key does on each screen.
import widgets/shortcuts { Command }
import ./announcer
import ./game { Screen }
import ./input

type Shortcut = restart | pause | resume | mute

const restart_key = Command { id: Shortcut.restart, label: "Start from the top", keys: "r" }

fn commands_on(screen: Screen) -> List<Command<Shortcut>> {
  match screen {
    :title => []
    :climbing => [
      restart_key,
      Command { id: Shortcut.pause, label: "Pause", keys: "p" },
      Command { id: Shortcut.pause, label: "Pause", keys: "escape" },
      Command { id: Shortcut.mute, label: "Mute", keys: "m" },
    ]
    :paused => [restart_key, Command { id: Shortcut.resume, label: "Carry on", keys: "p" }]
    :survey => [restart_key]
  }
}

var listener = shortcuts.Listener()

// The screen that was showing when a key last went down, and the keys that have gone down on it.
var keyed_screen = Screen.title
var keys_of_screen = Set<Text>()

// A held key repeats, and would go on to press, close or scroll whatever screen came next.
fn keep_to_its_screen(event: KeyEvent) {
  if @keyed_screen != game.screen { @keys_of_screen = Set() }
  @keyed_screen = game.screen
  if not event.repeat { @keys_of_screen.add(event.code) }
  if not @keys_of_screen.has(event.code) { event.prevent_default() }
}

// A keydown never leaves a dialog, so each dialog has to call this too.
pub fn key_down(event: KeyEvent) {
  keep_to_its_screen(event)
  if event.ctrl or event.meta or event.alt { return }
  if game.screen == :climbing and not game.is_watching and input.move_for(event) is some(move) {
    event.prevent_default()
    if not event.repeat { input.press(event.code, move) }
    announcer.warm_up()
    return
  }

  if event.repeat { return }
  match @listener.press(event, commands_on(game.screen)) {
    some(:restart) => game.restart()
    some(:pause) => game.pause()
    some(:resume) => game.resume()
    some(:mute) => announcer.toggle_sound()
    none => {}
  }
}

// Some browsers press the focused button when Space comes up, even though it was used for a kick.
pub fn key_up(event: KeyEvent) {
  if event.code == "Space" and input.is_held(:kick) { event.prevent_default() }
  input.release(event.code)
}
