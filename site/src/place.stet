// Which cliff is which: one of the five, or an uncharted one.
import ./cliff { Cliff }
import ./coast { cliffs }
import ./explorer
import ./uncharted { Number }

pub type Index = Int where 0 <= it < cliffs.size
pub type Place = charted(index: Index) | uncharted(number: Number)

pub fn Place.cliff(self) -> Cliff {
  match self {
    :charted(index) => cliffs[index]
    :uncharted(number) => explorer.cliff_numbered(number)
  }
}

pub fn Place.next(self) -> Place? {
  match self {
    :charted(index) => :charted(try Index.of(index + 1))
    :uncharted(number) => :uncharted(uncharted.next(number))
  }
}

// Which of the five cliffs' colors it has.
pub fn Place.light(self) -> Int {
  match self {
    :charted(index) => index
    :uncharted(number) => number % cliffs.size
  }
}

// Which other stone it's made of, from style.css, or 0 for the one that goes with those colors.
pub fn Place.stone(self) -> Int {
  if self is :uncharted(number) { number % 7 } else { 0 }
}

// What the logbook keeps this cliff's best under.
pub fn Place.key(self) -> Text {
  match self {
    :charted(index) => cliffs[index].name
    :uncharted(number) => "{number}"
  }
}

pub proof fn keys_differ(one: Place, other: Place) {
  claim (one.key() == other.key()) == (one == other)
}
