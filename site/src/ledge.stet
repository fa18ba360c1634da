// A nest as it looks on the cliff, with its rings and its bird.
import ./figures { Chough, Clutch, FlyingChough }
import ./nest { Watch, look_ticks, sight }
import ./paths

// Someone who's only passing starts a new look several times a second, and that shouldn't show.
const glance_ticks = 32

pub fn is_being_looked_at(watch: Watch) -> Bool { glance_ticks < watch.look.size < look_ticks }

pub view Ledge(watch: Watch, is_uneasy: Bool) {
  live alarm = watch.nest.alarm
  live is_flushed = watch.flush is not none
  live progress = (watch.look.size - glance_ticks) * 100 / (look_ticks - glance_ticks)

  <g
    class="ledge"
    class.counted={watch.is_counted()}
    class.flushed={@is_flushed}
    class.uneasy={is_uneasy}
    transform={paths.move_to(watch.nest.at)}
  >
    <circle class="band" r={@alarm + sight / 2} stroke-width={sight}/>
    <circle class="sight" r={@alarm + sight}/>
    if is_being_looked_at(watch) {
      <circle
        class="look"
        r={@alarm + sight}
        pathLength="100"
        stroke-dasharray="{@progress} 100"
        transform="rotate(-90)"
      />
    }
    <circle class="alarm" r={@alarm}/>
    <path class="whitewash" d="M-62 70v52M-34 70v96M-8 70v36M26 70v70M56 70v28"/>
    <path class="hollow" d="M-112 40L-96 -48L-44 -104L30 -112L92 -62L114 40Z"/>
    <path class="shelf" d="M-128 34H130L104 68L-20 78L-106 64Z"/>
    if watch.is_counted() or @is_flushed { <Clutch brood={watch.nest.brood}/> }
    if not @is_flushed {
      <g
        class="sitter"
        transform={
          if watch.is_counted() { "translate(92 24) scale(-.9 .9)" } else { "translate(-4 22)" }
        }
      >
        <Chough/>
      </g>
    }
    <path class="twigs" d="M-70 0Q0 16 70 0Q62 44 0 44Q-62 44 -70 0Z"/>
    <path class="straws" d="M-80 4l64 22M-52 30l70 -14M4 34l76 -26M20 14l40 16"/>
    if @is_flushed {
      <g class="fleeing"><FlyingChough/></g>
    } else if is_uneasy {
      <text class="warning" y="-124">"!"</text>
    }
    if watch.is_counted() {
      <g class="tag">
        <rect x="-135" y="92" width="270" height="76" rx="38"/>
        <text y="146">"✓ {watch.nest.brood.words()}"</text>
      </g>
    }
  </g>
}
