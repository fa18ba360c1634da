// Down Past the Choughs: a game about counting nests from a rope.
import icons { Icon }
import widgets/shortcuts
import widgets/toasts
import ./announcer
import ./game
import ./hud { Hud, Pad }
import ./input
import ./menus { Paused, Title }
import ./report { Report }
import ./scene { Scene }

type Shortcut = restart | pause | mute

const commands = [
  shortcuts.Command { id: Shortcut.restart, label: "Start from the top", keys: "r" },
  shortcuts.Command { id: Shortcut.pause, label: "Pause", keys: "p" },
  shortcuts.Command { id: Shortcut.pause, label: "Pause", keys: "escape" },
  shortcuts.Command { id: Shortcut.mute, label: "Mute", keys: "m" },
]

var listener = shortcuts.Listener()

fn key_down(event: KeyEvent) {
  game.keep_key_to_its_screen(event)
  if game.screen != :climbing or event.ctrl or event.meta or event.alt { return }
  if input.move_for(event.code) is some(move) and not game.is_watching {
    event.prevent_default()
    if not event.repeat { input.press(event.code, move) }
    return
  }

  if event.repeat { return }
  match @listener.press(event, commands) {
    some(:restart) => game.restart()
    some(:pause) => game.pause()
    some(:mute) => announcer.toggle_sound()
    none => {}
  }
}

// Some browsers press the focused button when Space comes up, even though it was used for a kick.
fn key_up(event: KeyEvent) {
  if event.code == "Space" and input.is_held(:kick) { event.prevent_default() }
  input.release(event.code)
}

view Page() {
  <main
    class="light cliff-{game.cliff_index}"
    class.titled={game.screen == :title}
    on.keydown={key_down(event)}
    on.keyup={key_up(event)}
  >
    <Scene descent={game.descent}/>
    match game.screen {
      :title => <Title/>
      :survey => <Report descent={game.descent}/>
      :climbing | :paused => <Climbing/>
    }
    if game.screen == :paused { <Paused/> }
  </main>
}

view Climbing() {
  <Hud descent={game.descent}>
    <div class="tools">
      <button
        class="icon"
        aria-label="Mute"
        title="Mute (M)"
        aria-pressed={announcer.is_muted}
        on.click={announcer.toggle_sound()}
      >
        <Icon name={if announcer.is_muted { icons.volume_x } else { icons.volume_2 }}/>
      </button>
      <button
        class="icon"
        aria-label="Start again"
        title="Start again (R)"
        on.click={game.restart()}
      >
        <Icon name={icons.rotate_ccw}/>
      </button>
      <button class="icon" aria-label="Pause" title="Pause (P)" on.click={game.pause()}>
        <Icon name={icons.pause}/>
      </button>
    </div>
  </Hud>
  <toasts.ToastList/>

  // A screen reader says each line that's added to a log.
  <div class="sr-only" role="log">
    for i, words in announcer.counts key i { <p>{words}</p> }
  </div>
  if game.is_watching {
    <p class="watching">
      "The warden has the rope."
      <button class="primary" on.click={game.restart()}>"My turn"</button>
    </p>
  } else {
    <Pad offer={game.descent.offer()} has_anchors={game.descent.cliff.anchors.size > 0}/>
  }
}
