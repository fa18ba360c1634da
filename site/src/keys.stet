// What each key does on each screen.
import widgets/shortcuts { Command }
import ./announcer
import ./game { Screen }
import ./input
import ./presses

type Shortcut = restart | pause | resume | mute

const restart_key = Command { id: Shortcut.restart, label: "Start from the top", keys: "r" }

fn commands_on(screen: Screen) -> List<Command<Shortcut>> {
  match screen {
    :title => []
    :climbing => [
      restart_key,
      Command { id: Shortcut.pause, label: "Pause", keys: "p" },
      Command { id: Shortcut.pause, label: "Pause", keys: "escape" },
      Command { id: Shortcut.mute, label: "Mute", keys: "m" },
    ]
    :paused => [restart_key, Command { id: Shortcut.resume, label: "Carry on", keys: "p" }]
    :survey => [restart_key]
  }
}

var listener = shortcuts.Listener()

// A keydown never leaves a dialog, so each dialog has to call this too.
pub fn key_down(event: KeyEvent) {
  presses.key_down(event)
  if event.ctrl or event.meta or event.alt { return }
  if game.screen == :climbing and not game.is_watching and input.move_for(event) is some(move) {
    event.prevent_default()
    if not event.repeat { input.press(:key(event.code), move) }
    announcer.warm_up()
    return
  }

  if event.repeat or presses.is_survey_guarded { return }
  match @listener.press(event, commands_on(game.screen)) {
    some(:restart) => game.restart()
    some(:pause) => game.pause()
    some(:resume) => game.resume()
    some(:mute) => announcer.toggle_sound()
    none => {}
  }
}

// Some browsers press the focused button when Space comes up, even though it was used for a kick.
pub fn key_up(event: KeyEvent) {
  if event.code == "Space" and input.is_held(:kick) { event.prevent_default() }
  input.release(:key(event.code))
}
