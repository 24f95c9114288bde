type Top = Int where -10_000 <= it <= 10_000
type Bottom = Int where 1 <= it <= 10_000

fn ratio(top: Int, bottom: Int) -> Fraction {
  Fraction.whole(top).over(Fraction.whole(bottom)) else panic("the bottom isn't zero")
}

fn write(top: Int, bottom: Int) -> Text { ratio(top, bottom).written() }

test write {
  0, 1          => "0"
  999, 1        => "999"
  -1_234_567, 1 => "-1 234 567"
  100, 1        => "100"
  25, 2         => "12.5"
  1, -20        => "-0.05"
  2000, 3       => "about 666.67"
  -1, 8         => "about -0.13"
  -1, 1000      => "about 0"
  999_999, 1000 => "about 1 000"
}

test "it follows the school rules for fractions" (a: Top, b: Bottom, c: Top, d: Bottom) {
  expect ratio(a, b).plus(ratio(c, d)) == ratio(a * d + c * b, b * d)
  expect ratio(a, b).minus(ratio(c, d)) == ratio(a * d - c * b, b * d)
  expect ratio(a, b).times(ratio(c, d)) == ratio(a * c, b * d)
  expect ratio(a, b).over(ratio(c, d)) == if c == 0 { none } else { some(ratio(a * d, b * c)) }
  expect ratio(a, b).is_whole() == (a % b == 0)
  expect ratio(a, b).rounded() == Fraction.whole(a.sign() * ((2 * a.abs() + b) / (2 * b)))
}

test "decimals and large numbers are exact" {
  expect Fraction.from_digits("12", "50") == ratio(25, 2)
  expect Fraction.whole(Int.max_value()).plus(Fraction.whole(1)).written()
    == "9 223 372 036 854 775 808"
}
