test parse {
  "1000"                 => 1000
  "3999"                 => 3999
  " 2417 "               => 2417
  "\u{a0}2417\t"         => 2417
  "999"                  => none
  "4000"                 => none
  "24.17"                => none
  "2417.0"               => none
  "24 17"                => none
  "-2417"                => none
  "+2417"                => none
  "2e3"                  => none
  "18446744073709554033" => none
  "gull"                 => none
  ""                     => none
}

test "every number reads back, and is in its grade" {
  for number in 1000..=3999 {
    expect parse("{number}") == number
    expect grade_of(number).label == ["Easy", "Stiff", "Severe"][number / 1000 - 1]
  }
}

test next {
  1000 => 1001
  2416 => 2417
  1999 => 1000
  2999 => 2000
  3999 => 3000
}

fn on_day(text: Str) -> Number { of_the_day(Date.parse(text) else panic("bad date")) }

test on_day {
  "2027-01-01" => 2000
  "2027-01-09" => 2008
  "2029-09-26" => 2999
  "2029-09-27" => 2000
  "2026-12-31" => 2999
  "1969-12-31" => 2180
}
