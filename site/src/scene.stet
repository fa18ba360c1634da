// The cliff as the player sees it. The drawing's units are the game's centimeters.
import ./climber { face_width }
import ./descent { Descent, reach }
import ./figures { Boat, Counter }
import ./geometry { Point }
import ./ledge { Ledge, is_being_looked_at }
import ./nest { Watch }
import ./paths
import ./rockface { water_below }
import ./scenery { Distance, Flock, Rock }
import ./survey
import ./vector { Vector }

// The picture shows the climber at the same height, until the sea is this far below.
const camera_stop = 900

pub view Scene(descent: Descent) {
  live cliff = descent.cliff
  live depth = @cliff.depth
  live camera = descent.climber.at.y.clamp(300.0, F64(@depth - camera_stop))
  live pose = descent.pose()

  <div class="scene">
    <Distance/>
    <Flock/>
    <div class="world" style.translate="0 {-100.0 * @camera / F64(@depth)}%">
      <Rock cliff={@cliff}/>
      <svg viewBox="0 0 {face_width} {@depth}" role="img" aria-label="The cliff">
        <Boat x={descent.rope.end.x} y={@depth + water_below}/>
        for i, watch in descent.watches key i {
          <Ledge watch={watch} is_uneasy={watch.is_uneasy(@pose)}/>
        }
        <RopeLine path={descent.rope.path()} out={descent.out()}/>
        for i, anchor in descent.cliff.anchors key i {
          <Anchor
            at={anchor}
            letter={survey.anchor_letter(i)}
            is_clipped={descent.rope.is_clipped_to(i)}
          />
        }
        <Abseiler descent={descent}/>
        if descent.offer() is some(:clip(anchor)) {
          <circle class="within-reach" transform={paths.move_to(@cliff.anchors[anchor])} r={reach}/>
        }
      </svg>
    </div>
  </div>
}

// The sun is up on the left, so a shadow slides down to the right as its owner leaves the face.
fn shadow_of(point: Point, out: Int) -> Point {
  Point { x: point.x + 12 + out / 2, y: point.y + 14 + out * 2 / 3 }
}

view RopeLine(path: List<Point>, out: Int) {
  live shadow =
    path[..path.size - 1].map(point => shadow_of(point, 0)) + [shadow_of(path[path.size - 1], out)]
  live line = paths.line(path)
  live pivot = path[path.size - 2]

  <path class="rope-shadow" d={paths.line(@shadow)}/>
  <path class="rope-edge" d={@line}/>
  <path class="rope" d={@line}/>
  <path class="rope-fleck" d={@line}/>
  <circle class="pivot" cx={@pivot.x} cy={@pivot.y} r="19"/>
}

view Anchor(at: Point, letter: Str, is_clipped: Bool) {
  <g class="anchor" class.clipped={is_clipped} transform={paths.move_to(at)}>
    <circle class="halo" r="85"/>
    <circle class="ring-edge" r="36"/>
    <circle class="ring" r="36"/>
    <circle class="bolt" cy="-40" r="17"/>
    <text class="letter" x="135" y="47">{letter}</text>
  </g>
}

view Abseiler(descent: Descent) {
  live body = descent.climber
  live hang = @body.at - Vector.of(descent.rope.pivot().at)
  live lean = (-@hang.x.atan2(@hang.y.abs() + 150.0).to_degrees() * 0.7) + @body.velocity.x / 40.0
  live pace = if @body.is_airborne() { 0.0 } else { min(@body.velocity.length() / 150.0, 1.0) }
  live gaze = gaze_toward(descent.watches, @body.at)
  live shadow = shadow_of(descent.rope.end, descent.out())

  <ellipse class="body-shadow" cx={@shadow.x} cy={@shadow.y} rx="52" ry="104"/>
  <g
    class="climber"
    transform="{paths.move_to(descent.rope.end)} rotate({@lean}) scale({1.0 + @body.out / 600.0})"
  >
    <Counter
      step={(@body.at.x / 34.0 + @body.at.y / 23.0).sin() * @pace}
      tuck={min(@body.out / 150.0, 1.0)}
      is_looking={@gaze is not none}
      gaze={(@gaze else 0.0) - @lean}
    />
  </g>
}

// The angle from the climber's eyes to the nest that's being looked at, in degrees.
fn gaze_toward(watches: [Watch], from: Vector) -> F64? {
  watch = try watches.first_where(is_being_looked_at)
  line = Vector.of(watch.nest.at) - from
  (line.y + 100.0).atan2(line.x).to_degrees()
}
