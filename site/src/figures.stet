// The living things. Each is drawn at the origin, in centimeters, and a good deal larger than life.
import ./nest { Brood }

// The climber is seen from behind, with the harness at the origin. `step` swings the legs, from -1
// to 1, and `tuck` draws them up, from 0 to 1.
pub view Counter(step: F64, tuck: F64, is_looking: Bool, gaze: F64) {
  live knee_y = 42.0 - 26.0 * tuck
  live foot_y = 92.0 - 34.0 * tuck
  live foot_x = 42.0 - 18.0 * tuck
  live left = @foot_y + 17.0 * step
  live right = @foot_y - 17.0 * step

  <path
    class="legs"
    d="M-12 4L-44 {@knee_y + 12.0 * step}L{-@foot_x} {@left}M12 4L44 {@knee_y - 12.0 * step}L{@foot_x} {@right}"
  />
  <path class="boots" d="M{-@foot_x} {@left}h-12M{@foot_x} {@right}h12"/>
  if is_looking {
    <path class="arms" d="M-24 -64L-52 -74L-22 -100M24 -64L52 -74L22 -100"/>
    <g transform="translate(0 -98) rotate({gaze})">
      <path class="binoculars" d="M10 -10h42M10 10h42"/>
    </g>
  } else {
    <path class="arms" d="M-24 -64L-46 -100L-10 -138M24 -64L52 -34L36 -4"/>
    <circle class="glove" cx="-5" cy="-142" r="11"/>
    <circle class="glove" cx="34" cy="0" r="11"/>
  }
  <rect class="jacket" x="-31" y="-80" width="62" height="82" rx="20"/>
  <rect class="pack" x="-20" y="-66" width="40" height="48" rx="11"/>
  <path class="harness" d="M-28 0h56"/>
  <circle class="helmet" cy="-98" r="24"/>
}

// A chough is all black, apart from its curved red bill and its red legs.
pub view Chough() {
  <path class="red-legs" d="M-6 -14l-3 26m0 0h12M12 -14l2 26m0 0h12"/>
  <path
    class="plumage"
    d="M-84 -14L-40 -44Q-14 -70 16 -68Q18 -96 40 -94Q58 -92 58 -76Q50 -62 46 -44Q36 -8 -4 -10L-36 -18L-80 -2Z"
  />
  <path class="sheen" d="M18 -54Q-8 -58 -52 -24Q0 -18 18 -54Z"/>
  <path class="bill" d="M55 -87Q84 -86 98 -62Q78 -75 54 -74Z"/>
  <circle class="eye" cx="44" cy="-82" r="3.5"/>
}

pub view FlyingChough() {
  <path
    class="plumage wings"
    d="M-16 0L-30 -50L-40 -96L-26 -80L-24 -108L-12 -84L-4 -110L2 -82L14 -100L22 -48L18 0L22 48L14 100L2 82L-4 110L-12 84L-24 108L-26 80L-40 96L-30 50Z"
  />
  <path class="plumage" d="M-74 -17L-30 -9Q10 -20 46 -8Q54 0 46 8Q10 20 -30 9L-74 17Z"/>
  <path class="bill" d="M48 -6L82 2L48 6Z"/>
}

pub view Clutch(brood: Brood) {
  match brood {
    :eggs(count) => {
      for i in 0..count {
        <ellipse
          class="egg"
          cx={i * 19 - (count - 1) * 19 / 2}
          cy={-4 - i % 2 * 5}
          rx="11"
          ry="15"
        />
      }
    }
    :chicks(count) => {
      for i in 0..count {
        <g transform="translate({i * 24 - (count - 1) * 12} {-8 - i % 2 * 8})">
          <circle class="chick" r="15"/>
          <path class="gape" d="M0 -6L-10 -28L0 -19L10 -28Z"/>
        </g>
      }
    }
  }
}

// The boatman keeps under the climber, so a descent can end anywhere along the foot of the cliff.
pub view Boat(x: Int, y: Int) {
  <g transform="translate({x} {y})">
    <rect class="oilskin" x="130" y="-150" width="64" height="100" rx="24"/>
    <circle class="face" cx="160" cy="-172" r="23"/>
    <path class="oilskin" d="M126 -178h68q-8 -34 -34 -34t-34 34Z"/>
    <path class="hull" d="M-270 -100Q0 -50 250 -80L224 50H-170Q-240 10 -270 -100Z"/>
    <path class="gunwale" d="M-270 -100Q0 -50 250 -80"/>
    <path class="oar" d="M130 -100L20 70"/>
    <path class="wake" d="M-230 52q60 -22 120 0t120 0t120 0t120 0"/>
  </g>
}
