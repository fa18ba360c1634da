// Makes the uncharted cliff that a number stands for. A layout is only a proposal, until the warden
// has been down it by the game's own rules.
import random
import ./cliff { Cliff }
import ./descent { Descent }
import ./layout { Order }
import ./naming
import ./nest { ticks_per_second }
import ./survey
import ./uncharted { Number, grade_of }
import ./warden { Warden }

// The warden keeps body and rope this far beyond every alarm distance.
const clearance = 40

// A warden who takes longer than this is stuck.
type Ticks = Int where 0 <= it <= 90 * ticks_per_second

// The tests make every cliff, and none needs a tenth of this.
const most_proposals = 500

pub fn cliff_numbered(number: Number) -> Cliff {
  var rng = random.new(number)
  order = Order.drawn(grade_of(number), edit rng)
  for _ in 0..most_proposals {
    var cliff = layout.propose(order, edit rng) else continue
    trial = clean_descent(cliff) else continue
    naming.christen(edit cliff, number)
    return Cliff {
      ..cliff,
      advice: naming.advice(cliff, trial.rope),
      par_seconds: par_for(trial.ticks),
      rock_seed: number,
    }
  }

  panic("no layout came for cliff {number}")
}

// The warden's descent, if it counts every nest and keeps well clear of them all.
fn clean_descent(cliff: Cliff) -> Descent? {
  var descent = Descent(cliff), warden = Warden()
  while not descent.is_over() {
    descent.advance(warden.decide(descent))
    pose = descent.pose()
    if cliff.nests.any(nest => pose.intruder(nest.at, nest.alarm + clearance) is not none) {
      return none
    }

    if Ticks.of(descent.ticks) is none { return none }
  }

  if survey.stars(descent) >= 2 { descent } else { none }
}

// One and a half times the warden's time, rounded up to a whole second.
fn par_for(ticks: Ticks) -> u8 {
  claim (Int(result) - 1) * 120 * 2 < ticks * 3 <= Int(result) * 120 * 2

  // The warden is never over par.
  claim ticks <= Int(result) * ticks_per_second

  u8((ticks * 3).ceil_div(2 * ticks_per_second))
}
