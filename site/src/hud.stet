// What's shown over the cliff during a descent.
import icons { Icon }
import ./chart { Chart }
import ./descent { Descent, Offer }
import ./input { Move }
import ./survey

// The children are the tools, which go beside the counts.
pub view Hud(descent: Descent, children: view()) {
  <header class="bar">
    <div class="panel tally">
      <h1>{descent.cliff.name}</h1>
      <dl>
        <div><dt>"Counted"</dt><dd>"{descent.counted()} of {descent.watches.size}"</dd></div>
        <div class.bad={descent.flushed() > 0}><dt>"Flushed"</dt><dd>{descent.flushed()}</dd></div>
        <div class="time">
          <dt>"Par {descent.cliff.par_seconds} s"</dt><dd>{survey.clock(descent.ticks)}</dd>
        </div>
      </dl>
    </div>
    <div class="tools">children()</div>
  </header>
  <aside class="panel overview">
    <div><Chart descent={descent} label="The whole cliff, and the whole rope"></Chart></div>
    <p>"Swinging from " <b>{survey.name_of(descent.rope, descent.rope.pivot().hold)}</b></p>
  </aside>
  if descent.ticks == 0 {
    <p class="panel advice">{descent.cliff.advice}</p>
  }
}

// These are buttons for a finger, and also tell anyone with a keyboard which keys to press.
pub view Pad(offer: Offer?, can_flick: Bool, has_anchors: Bool) {
  <div class="pad" role="group" aria-label="Controls">
    <Control move={:left} label="Run left" key_name="←"><Icon name={icons.arrow_left}/></Control>
    <Control move={:right} label="Run right" key_name="→"><Icon name={icons.arrow_right}/></Control>
    <Control move={:pay_out} label="Pay out" key_name="↓"><Icon name={icons.arrow_down}/></Control>
    <Control move={:haul} label="Haul in" key_name="↑"><Icon name={icons.arrow_up}/></Control>
    <Control move={:kick} label="Kick" key_name="Space"><Icon name={icons.footprints}/></Control>
    if has_anchors {
      <Control
        move={:clip}
        label={if offer is some(:unclip(_)) { "Unclip" } else { "Clip" }}
        key_name="C"
        is_ready={offer is not none}
      >
        <Icon name={icons.link}/>
      </Control>
      <Control move={:flick} label="Flick" key_name="Q" is_ready={can_flick}>
        <Icon name={icons.unlink}/>
      </Control>
    }
  </div>
}

view Control(move: Move, label: Str, key_name: Str, children: view(), is_ready: Bool = true) {
  <button
    class="plain control {move.name}"
    class.down={input.is_held(move)}
    class.ready={is_ready}
    tabindex="-1"
    aria-label={label}
    on.pointerdown={if event.button == 0 { input.press(:pointer(event.id), move) }}
    // With this, the button keeps hold of a pointer that slides off it.
    on.pointermove={}
    on.pointerup={input.release(:pointer(event.id))}
    on.pointercancel={input.release(:pointer(event.id))}
    on.contextmenu={event.prevent_default()}
  >
    <span class="cap">{key_name}</span>
    <span class="symbol">children()</span>
    {label}
  </button>
}
