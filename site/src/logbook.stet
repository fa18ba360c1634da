// The player's best survey of each cliff.
import json { Json }
import ./place { Place }
import ./survey { Stars }
import ./uncharted { Grade, Number, cliffs_per_grade }

pub data Best { stars: Stars, ticks: u32 }
pub Best is Json

pub data Logbook { bests: Map<Text, Best> = Map() }
pub Logbook is Json

pub fn Logbook.stars(self, cliff: Str) -> Stars { @bests.get(cliff)?.stars else 0 }

pub fn Logbook.best_on(self, place: Place) -> Best? { @bests.get(place.key()) }

pub fn Logbook.enter_on(edit self, place: Place, attempt: Best) -> Bool {
  claim if result { @best_on(place) == attempt } else { identical(self, old self) }
  claim @stars(place.key()) == max(old @stars(place.key()), attempt.stars)

  // A survey of one cliff never changes another's best, or gives it one.
  claim every other: Place { other == place or @best_on(other) == old @best_on(other) }

  @enter(place.key(), attempt)
}

fn Logbook.is_starred(self, number: Number) -> Bool {
  claim result == (@best_on(:uncharted(number)) is some(best) and best.stars >= 1)

  @stars(Place.uncharted(number).key()) > 0
}

pub fn Logbook.starred(self) -> List<Number> {
  claim every number: Number { result.has(number) == @is_starred(number) }
  claim every i in 1..result.size { result[i - 1] < result[i] }

  var numbers = List<Number>()
  for number in 1000..=3999 {
    if @is_starred(number) { numbers.push(number) }
  }

  numbers
}

// A grade's lowest number that has no star, or its first if they all have.
pub fn Logbook.next_to_try(self, grade: Grade) -> Number {
  claim grade.first <= result < grade.first + 1000
  claim every number in grade.first..result { @is_starred(number) }
  claim if @is_starred(result) {
    result == grade.first and every number in result..result + 1000 { @is_starred(number) }
  }

  for number in grade.first..grade.first + cliffs_per_grade {
    if not @is_starred(number) { return number }
  }

  grade.first
}

// More stars beat fewer, and time settles a tie. A survey without a star isn't worth keeping. This
// returns whether it's a new best.
pub fn Logbook.enter(edit self, cliff: Str, attempt: Best) -> Bool {
  claim @stars(cliff) == max(old @stars(cliff), attempt.stars)
  spec is_better = match (old @bests).get(cliff) {
    some(best) => (attempt.stars, best.ticks) > (best.stars, attempt.ticks)
    none => true
  }

  claim result == (attempt.stars > 0 and is_better)
  claim if result { @bests.get(cliff) == attempt } else { identical(self, old self) }
  claim every name, best in old @bests { name == cliff or @bests.get(name) == best }

  if attempt.stars == 0 or attempt.stars < @stars(cliff) { return false }
  if @bests.get(cliff) is some(best)
      and attempt.stars == best.stars
      and attempt.ticks >= best.ticks {
    return false
  }

  @bests[cliff] = attempt
  true
}
