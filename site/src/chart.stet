// The whole cliff as a drawing in the counter's notebook.
import ./climber { face_width }
import ./descent { Descent }
import ./nest { Watch }
import ./paths
import ./survey
import ./sweep { Sweep, strip_height }

// The children are drawn on the bare face, under everything else.
pub view Chart(descent: Descent, label: Str, children: view()) {
  live depth = descent.cliff.depth
  live pose = descent.pose()

  <svg
    class="chart"
    viewBox="-60 -140 {face_width + 120} {@depth + 420}"
    role="img"
    aria-label={label}
  >
    <rect class="face" width={face_width} height={@depth}/>
    for y in 1000..@depth by 1000 { <path class="level" d="M0 {y}H{face_width}"/> }
    <path class="turf" d="M0 0H{face_width}"/>
    <path class="water" d="M0 {@depth}{"q75 90 150 0t150 0".repeat(10)}v240H0Z"/>
    children()
    for i, spur in descent.cliff.spurs key i {
      <path class="spur" d={paths.polygon(spur.corners)}/>
    }
    for i, watch in descent.watches key i {
      <Mark watch={watch} number={i + 1} is_uneasy={watch.is_uneasy(@pose)}/>
    }
    <path class="line" d={paths.line(descent.rope.path())}/>
    for i, anchor in descent.cliff.anchors key i {
      <g class="pin" transform={paths.move_to(anchor)}>
        <circle r="85"/>
        <text y="40">{survey.anchor_letter(i)}</text>
      </g>
    }
    <circle class="here" cx={descent.rope.end.x} cy={descent.rope.end.y} r="70"/>
  </svg>
}

view Mark(watch: Watch, number: Int, is_uneasy: Bool) {
  <g
    class="mark"
    class.is-counted={watch.is_counted()}
    class.is-flushed={watch.flush is not none}
    class.is-uneasy={is_uneasy}
    transform={paths.move_to(watch.nest.at)}
  >
    <circle class="zone" r={watch.nest.alarm}/>
    <circle class="dot" r="115"/>
    <text y="54">{number}</text>
    if watch.flush is not none { <path class="cross" d="M110 -230l130 130m0 -130l-130 130"/> }
  </g>
}

// What the rope swept, and where the climber went.
pub view Traces(descent: Descent) {
  <path class="swept" d={area_path(descent.sweep)}/>
  <path class="trail" d={paths.line(descent.trail + [descent.rope.end])}/>
  for y in 1000..descent.cliff.depth by 1000 {
    <text class="depth" x="40" y={y - 30}>"{y / 100} m"</text>
  }
}

// A rectangle for each swept stretch. They're all in one path, so that no seams show between them.
fn area_path(sweep: Sweep) -> Text {
  var path = ""
  for row, strip in sweep.strips {
    for stretch in strip.stretches {
      path.add(
        "M{stretch.left} {row * strip_height}H{stretch.right}v{strip_height}H{stretch.left}Z"
      )
    }
  }

  path
}
