// How the uncharted cliffs are numbered and graded.
import time { Date }
import unicode

pub type Number = Int where 1000 <= it <= 3999

pub const refusal = "Uncharted cliffs are numbered 1000 to 3999."

// The fewest and the most that there can be of something.
pub type Bounds = (Size, Size)

pub table Grade | label: Str | first: Number | meters: Bounds | nests: Bounds | spurs: Bounds
    | anchors: Bounds {
  easy   | "Easy"   | 1000 | (30, 40) | (3, 4) | (0, 2) | (0, 0)
  stiff  | "Stiff"  | 2000 | (40, 50) | (4, 5) | (1, 3) | (0, 3)
  severe | "Severe" | 3000 | (50, 60) | (6, 7) | (2, 5) | (1, 4)
}

pub const cliffs_per_grade = 1000

pub table grade_of(number: Number) -> Grade {
  1000..=1999 => :easy
  2000..=2999 => :stiff
  else        => :severe
}

pub fn next(number: Number) -> Number {
  claim result == if number % 1000 == 999 { number - 999 } else { number + 1 }
  claim grade_of(result) == grade_of(number)

  grade_of(number).first + (number + 1) % cliffs_per_grade
}

// Reads what was typed, or what's in an address.
pub fn parse(text: Str) -> Number? { Number.of(try unicode.trim(text).bytes.parse_digits(10)) }

// 1 January 2027, in days since 1970.
const opening_day = 20_819

pub fn of_the_day(date: Date) -> Number {
  claim 2000 <= result <= 2999 and (date.day_number() - 20_819 - (result - 2000)) % 1000 == 0

  Grade.stiff.first + (date.day_number() - opening_day).floor_mod(cliffs_per_grade)
}
