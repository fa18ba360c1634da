// Down Past the Choughs: a game about counting nests from a rope.
import browser
import icons { Icon }
import widgets/toasts
import ./announcer
import ./fingers
import ./game
import ./hud { Hud, Pad }
import ./keys
import ./menus { Paused, Title }
import ./report { Report }
import ./scene { Scene }

view Page() {
  <main
    class="light cliff-{game.place.light()} stone-{game.place.stone()}"
    class.titled={game.screen == :title}
    class.climbing={game.screen == :climbing}
    on.mount={fingers.click_on_taps(element)}
    on.keydown={keys.key_down(event)}
    on.keyup={keys.key_up(event)}
    on.pointerup={if game.screen == :climbing { announcer.warm_up() }}
    on.contextmenu={if game.screen == :climbing and event.touch { event.prevent_default() }}
  >
    <Scene descent={game.descent}/>
    match game.screen {
      :title => <Title/>
      :survey => <Report descent={game.descent}/>
      :climbing | :paused => <Climbing/>
    }
    if game.screen == :paused { <Paused/> }
  </main>
}

view Climbing() {
  <Hud descent={game.descent}>
    <button
      class="icon"
      aria-label="Mute"
      title="Mute (M)"
      aria-pressed={announcer.is_muted}
      on.click={announcer.toggle_sound()}
    >
      <Icon name={if announcer.is_muted { icons.volume_x } else { icons.volume_2 }}/>
    </button>
    <button class="icon" aria-label="Start again" title="Start again (R)" on.click={game.restart()}>
      <Icon name={icons.rotate_ccw}/>
    </button>
    <button class="icon" aria-label="Pause" title="Pause (P)" on.click={game.pause()}>
      <Icon name={icons.pause}/>
    </button>
  </Hud>
  <toasts.ToastList/>

  // A screen reader says each line that's added to a log.
  <div class="sr-only" role="log">
    for i, words in announcer.counts key i { <p>{words}</p> }
  </div>
  if game.is_watching {
    <p class="watching">
      "The warden has the rope."
      <button class="primary" on.click={game.restart()}>"My turn"</button>
    </p>
  } else {
    <Pad
      offer={game.descent.offer()}
      can_flick={game.screen == :climbing and game.descent.can_flick()}
      has_anchors={game.descent.cliff.anchors.size > 0}
    />
  }
}
