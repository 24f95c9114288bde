// Exact numbers, so that a third of a crate or 12.5 kg never gains or loses a franc.
import big { Integer }

// It's always in lowest terms, so `==` compares values.
pub type Fraction { pub readonly top: Integer, pub readonly bottom: Integer }
  where bottom.sign() > 0

pub Fraction is Equal

// It's worth `top / bottom`.
pub spec fn Fraction.equals(self, top: Int, bottom: Int) -> Bool {
  bottom != 0 and @top.value() * bottom == top * @bottom.value()
}

pub fn Fraction.whole(n: Int) -> Fraction {
  claim result.top.value() == n and result.bottom.value() == 1

  Fraction { top: Integer.from_int(n), bottom: Integer.from_int(1) }
}

pub fn Fraction.from_integer(take top: Integer) -> Fraction {
  Fraction { top, bottom: Integer.from_int(1) }
}

// Reads the digits before and after a decimal point. Returns none if there are thousands of them.
pub fn Fraction.from_digits(whole: Str, decimals: Str) -> Fraction? {
  digits = try big.Nat.parse_decimal(whole + decimals)
  reduced(digits.to_integer(), Integer.from_int(10).pow(decimals.size))
}

fn reduced(top: Integer, bottom: Integer) -> Fraction {
  require not bottom.is_zero()
  claim result.equals(top.value(), bottom.value())

  common = Integer.from_sign_and_magnitude(bottom.negative, top.magnitude.gcd(bottom.magnitude))
  Fraction { top: quotient(top, common), bottom: quotient(bottom, common) }
}

// Nothing is proved of the library's `gcd`, so this checks that it leaves no remainder.
fn quotient(number: Integer, divisor: Integer) -> Integer {
  claim result.value() * divisor.value() == number.value()

  division = number.div_rem_truncated(divisor) else panic("the divisor isn't zero")
  if not division.remainder.is_zero() { panic("a common divisor leaves no remainder") }
  division.quotient
}

pub fn Fraction.plus(self, other: Fraction) -> Fraction {
  claim result.equals(
    @top.value() * other.bottom.value() + other.top.value() * @bottom.value(),
    @bottom.value() * other.bottom.value(),
  )

  reduced(@top.mul(other.bottom).add(other.top.mul(@bottom)), @bottom.mul(other.bottom))
}

pub fn Fraction.negated(self) -> Fraction {
  claim result.top.value() == -@top.value() and result.bottom.value() == @bottom.value()

  Fraction { top: @top.neg(), bottom: @bottom }
}

pub fn Fraction.minus(self, other: Fraction) -> Fraction {
  claim result.equals(
    @top.value() * other.bottom.value() - other.top.value() * @bottom.value(),
    @bottom.value() * other.bottom.value(),
  )

  @plus(other.negated())
}

pub fn Fraction.times(self, other: Fraction) -> Fraction {
  claim result.equals(@top.value() * other.top.value(), @bottom.value() * other.bottom.value())

  reduced(@top.mul(other.top), @bottom.mul(other.bottom))
}

// Returns none for a division by zero.
pub fn Fraction.over(self, other: Fraction) -> Fraction? {
  claim (result is none) == (other.top.value() == 0)
  claim if result is some(ratio) {
    ratio.equals(@top.value() * other.bottom.value(), @bottom.value() * other.top.value())
  }

  if other.top.is_zero() { return none }
  reduced(@top.mul(other.bottom), @bottom.mul(other.top))
}

pub fn Fraction.is_whole(self) -> Bool {
  claim result == (@bottom.value() == 1)

  proof @bottom.equals_by_value(Integer.from_int(1))
  @bottom == Integer.from_int(1)
}

// The nearest whole number. A half goes away from zero.
pub fn Fraction.rounded(self) -> Fraction {
  spec twice_the_gain = 2 * (result.top.value() * @bottom.value() - @top.value())
  claim result.bottom.value() == 1
  claim if @top.value() >= 0 {
    -@bottom.value() < twice_the_gain <= @bottom.value()
  } else {
    -@bottom.value() <= twice_the_gain < @bottom.value()
  }

  top = @top.div_rounded(@bottom, :half_up) else panic("the bottom isn't zero")
  Fraction { top, bottom: Integer.from_int(1) }
}

// Writes the number with spaces between its thousands, and at most two decimals. If that takes
// rounding, it begins with "about".
pub fn Fraction.written(self) -> Text {
  hundredths = @times(Fraction.whole(100))
  shown = hundredths.rounded().top
  digits = shown.magnitude.decimal().pad_start(3, '0')
  whole = digits[..digits.size - 2].with_commas().replace(",", " ")
  decimals = digits[digits.size - 2..].trim_end_chars("0")

  var text = if hundredths.is_whole() { "" } else { "about " }
  if shown.negative { text.add("-") }
  text.add(whole)
  if not decimals.is_empty() { text.add(".{decimals}") }
  text
}
