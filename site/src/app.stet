// Down Past the Choughs: a game about counting nests from a rope.
import ./game
import ./hud { Hud, Pad }
import ./input
import ./report { Report }
import ./scene { Scene }

fn key_down(event: KeyEvent) {
  if event.ctrl or event.meta or event.alt { return }
  move = input.move_for(event.code) else return
  event.prevent_default()
  if not event.repeat { input.press(event.code, move) }
}

view Page() {
  <main
    class="light cliff-{game.cliff_index}"
    on.keydown={key_down(event)}
    on.keyup={input.release(event.code)}
  >
    <Scene descent={game.descent}/>
    <Hud descent={game.descent}></Hud>
    <Pad offer={game.descent.offer()} has_anchors={game.descent.cliff.anchors.size > 0}/>
    if game.descent.is_over() { <Report descent={game.descent}/> }
  </main>
}
