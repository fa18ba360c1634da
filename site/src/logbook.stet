// The player's best survey of each cliff.
import json { Json }
import ./coast { cliffs }
import ./place { Index, Place }
import ./survey { Stars }
import ./uncharted { Grade, Number, cliffs_per_grade }

pub data Best { stars: Stars, ticks: u32 }
pub Best is Json

pub data Logbook { bests: Map<Text, Best> = Map() }
pub Logbook is Json

pub fn Logbook.best_on(self, place: Place) -> Best? { @bests.get(place.key()) }

fn Logbook.stars_on(self, place: Place) -> Stars { @best_on(place)?.stars else 0 }

// More stars beat fewer, and time settles a tie. A survey without a star isn't worth keeping. This
// returns whether it's a new best.
pub fn Logbook.enter_on(edit self, place: Place, attempt: Best) -> Bool {
  spec is_better = match old @best_on(place) {
    some(best) => (attempt.stars, best.ticks) > (best.stars, attempt.ticks)
    none => true
  }

  claim result == (attempt.stars > 0 and is_better)
  claim if result { @best_on(place) == attempt } else { identical(self, old self) }

  // No star is ever lost.
  claim @stars_on(place) == max(old @stars_on(place), attempt.stars)

  // Rule 7 in README.md. A survey of one cliff never changes another's best, or gives it one. Nor
  // does it touch a saved entry that's of no cliff at all.
  claim every other: Place { other == place or @best_on(other) == old @best_on(other) }
  claim every key, best in old @bests { key == place.key() or @bests.get(key) == best }

  if attempt.stars == 0 or attempt.stars < @stars_on(place) { return false }
  if @best_on(place) is some(best) and attempt.stars == best.stars and attempt.ticks >= best.ticks {
    return false
  }

  @bests[place.key()] = attempt
  true
}

// The first of the five that has under two stars, or the very first if none has.
pub fn Logbook.suggested(self) -> Index {
  claim every earlier in 0..result { @stars_on(:charted(earlier)) >= 2 }
  claim if @stars_on(:charted(result)) >= 2 {
    result == 0 and every index: Index { @stars_on(:charted(index)) >= 2 }
  }

  for index in 0..cliffs.size {
    if @stars_on(:charted(index)) < 2 { return index }
  }

  0
}

fn Logbook.is_starred(self, number: Number) -> Bool {
  claim result == (@best_on(:uncharted(number)) is some(best) and best.stars >= 1)

  @stars_on(:uncharted(number)) > 0
}

pub fn Logbook.starred(self) -> List<Number> {
  claim every number: Number { result.has(number) == @is_starred(number) }
  claim every i in 1..result.size { result[i - 1] < result[i] }

  var numbers = List<Number>()
  for number in 1000..=3999 {
    if @is_starred(number) { numbers.push(number) }
  }

  numbers
}

// A grade's lowest number that has no star, or its first if they all have.
pub fn Logbook.next_to_try(self, grade: Grade) -> Number {
  claim grade.first <= result < grade.first + 1000
  claim every number in grade.first..result { @is_starred(number) }
  claim if @is_starred(result) {
    result == grade.first and every number in result..result + 1000 { @is_starred(number) }
  }

  for number in grade.first..grade.first + cliffs_per_grade {
    if not @is_starred(number) { return number }
  }

  grade.first
}
