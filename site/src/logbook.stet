// The player's best survey of each cliff.
import json { Json }
import ./place { Place }
import ./survey { Stars }

pub data Best { stars: Stars, ticks: u32 }
pub Best is Json

pub data Logbook { bests: Map<Text, Best> = Map() }
pub Logbook is Json

pub fn Logbook.stars(self, cliff: Str) -> Stars { @bests.get(cliff)?.stars else 0 }

pub fn Logbook.best_on(self, place: Place) -> Best? { @bests.get(place.key()) }

pub fn Logbook.enter_on(edit self, place: Place, attempt: Best) -> Bool {
  claim if result { @best_on(place) == attempt } else { identical(self, old self) }
  claim @stars(place.key()) == max(old @stars(place.key()), attempt.stars)

  // A survey of one cliff never changes another's best, or gives it one.
  claim every other: Place { other == place or @best_on(other) == old @best_on(other) }

  @enter(place.key(), attempt)
}

// More stars beat fewer, and time settles a tie. A survey without a star isn't worth keeping. This
// returns whether it's a new best.
pub fn Logbook.enter(edit self, cliff: Str, attempt: Best) -> Bool {
  claim @stars(cliff) == max(old @stars(cliff), attempt.stars)
  spec is_better = match (old @bests).get(cliff) {
    some(best) => (attempt.stars, best.ticks) > (best.stars, attempt.ticks)
    none => true
  }

  claim result == (attempt.stars > 0 and is_better)
  claim if result { @bests.get(cliff) == attempt } else { identical(self, old self) }
  claim every name, best in old @bests { name == cliff or @bests.get(name) == best }

  if attempt.stars == 0 or attempt.stars < @stars(cliff) { return false }
  if @bests.get(cliff) is some(best)
      and attempt.stars == best.stars
      and attempt.ticks >= best.ticks {
    return false
  }

  @bests[cliff] = attempt
  true
}
