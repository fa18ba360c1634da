// The parts of the picture that stay where they are: the sky, the rock and the sea.
import ./cliff { Cliff }
import ./climber { face_width }
import ./figures { FlyingChough }
import ./geometry { Point }
import ./paths
import ./rockface { Rockface, water_below }
import ./spur { Spur }

// The horizon is at eye level however low the climber goes, so this doesn't move with the camera.
pub view Distance() {
  <svg
    class="distance"
    viewBox="0 0 1600 1000"
    preserveAspectRatio="xMidYMid slice"
    aria-hidden="true"
  >
    <circle class="sun" cx="150" cy="150" r="110"/>
    <circle class="sun" cx="150" cy="150" r="52"/>
    <circle class="sun" cx="150" cy="150" r="52"/>
    <path
      class="clouds"
      d="M1330 190h190M1390 160h90M1480 330h160M1250 380h130M20 330h170M70 300h80M620 120h220M900 220h160"
    />
    <path
      class="far-land"
      d="M0 502V392l90 -8l110 14l90 -4l18 40l14 8l12 60ZM1400 502l10 -46l16 -8l12 54ZM1452 502l6 -22l12 2l6 20Z"
    />
    <path
      class="near-land"
      d="M0 590V440l60 -6l70 16l14 50l22 14l10 76ZM190 590l8 -58l18 -12l12 30l8 40Z"
    />
    <path
      class="glints"
      d="M1360 540h60M1480 580h90M1390 660h50M1500 740h70M1370 850h110M60 660h80M170 740h60M30 850h110M240 630h40"
    />
  </svg>
}

pub view Rock(cliff: Cliff) {
  live face = Rockface.of(cliff)
  live waterline = cliff.depth + water_below

  <svg class="rock" viewBox="0 0 {face_width} {cliff.depth}" aria-hidden="true">
    <defs>
      <clipPath id="face"><path d={@face.outline}/></clipPath>
      <linearGradient id="damp" x2="0" y2="1">
        <stop stop-color="#1d2420" stop-opacity="0"/>
        <stop offset="1" stop-color="#1d2420" stop-opacity=".75"/>
      </linearGradient>
      <linearGradient id="rounding">
        <stop stop-color="#fff" stop-opacity=".2"/>
        <stop offset=".2" stop-color="#fff" stop-opacity="0"/>
        <stop offset=".8" stop-color="#1a1530" stop-opacity="0"/>
        <stop offset="1" stop-color="#1a1530" stop-opacity=".4"/>
      </linearGradient>
    </defs>
    <path class="tone-2" d={@face.outline}/>
    <g clip-path="url(#face)">
      for tone, blocks in @face.blocks key tone { <path class="tone-{tone}" d={blocks}/> }
      <path class="cracks" d={@face.cracks}/>
      <path class="ledges" d={@face.ledges}/>
      <path class="lichen" d={@face.lichen}/>
      <path class="leaves" d={@face.leaves}/>
      <path d={@face.outline} fill="url(#rounding)"/>
      <rect x="-500" y={@waterline - 600} width="4000" height="700" fill="url(#damp)"/>
      <path class="turf-shadow" d={@face.turf} transform="translate(10 40)"/>
    </g>
    <path class="turf" d={@face.turf}/>
    <path class="flowers" d={@face.flowers}/>
    for i, spur in cliff.spurs key i { <Crag spur={spur}/> }
    <path class="stake" d="M{cliff.stake.x} 6l8 -110"/>
    <Sea y={@waterline}/>
  </svg>
}

// A spur's outline is exactly the one that the rope wraps round. The facets inside it are for show.
view Crag(spur: Spur) {
  live tip = spur.corners.map(corner => Point {
    x: (corner.x + spur.center.x) / 2 - 18,
    y: (corner.y + spur.center.y) / 2 - 22,
  })

  for step in 1..=4 {
    <path
      class="crag-shadow"
      d={paths.polygon(spur.corners)}
      transform="translate({step * 26} {step * 36})"
    />
  }
  for i, corner in spur.corners key i {
    next = (i + 1) % spur.corners.size
    <path
      class="facet facet-{i}"
      d={paths.polygon([corner, spur.corners[next], @tip[next], @tip[i]])}
    />
  }
  <path class="facet tip" d={paths.polygon(@tip)}/>
  <path class="crag" d={paths.polygon(spur.corners)}/>
}

fn swell(y: Int, shift: Int) -> Text {
  "M{-6000 + shift} {y}" + "q110 46 220 0t220 0".repeat(34) + "v5000H-6000Z"
}

view Sea(y: Int) {
  <path class="surf" d="M-480 {y}{"q55 -70 110 0".repeat(36)}v60H-480Z"/>
  for row in 0..5 {
    <path class="swell swell-{row}" d={swell(y + row * row * 45 + row * 90, row * 150)}/>
  }
}

// These birds are out over the water, well away from the nests.
pub view Flock() {
  <div class="flock" aria-hidden="true">
    for _ in 0..3 {
      <svg viewBox="-120 -120 240 240"><FlyingChough/></svg>
    }
  </div>
}
