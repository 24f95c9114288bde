// Arithmetic on numbers that have units.
import ./fraction { Fraction }
import ./mistake { Mistake }
import ./units { Unit, Units }

// About 1,200 digits. Without a limit, forty lines that each square the last would fill any memory.
const max_bits = 4096

// A percentage is a kind of its own, so that "200 + 10%" is an error and not 200.1.
pub type Kind = measure(Units) | percentage

pub data Amount { number: Fraction, kind: Kind }

pub type Operator = plus | minus | times | over

pub fn Kind.described(self) -> Text {
  match self {
    :percentage => "a percentage"
    :measure(units) if units.is_plain() => "a plain number"
    :measure(units) => units.written()
  }
}

pub fn Kind.units(self) -> Units {
  match self {
    :measure(units) => units
    :percentage => Units {}
  }
}

// As a factor, an amount is worth `top() / bottom()`.
pub spec fn Amount.top(self) -> Int { @number.top.value() }

pub spec fn Amount.bottom(self) -> Int {
  @number.bottom.value() * if @kind == :percentage { 100 } else { 1 }
}

// What multiplying by this amount multiplies by. For 10%, that's 0.1.
pub fn Amount.factor(self) -> Fraction {
  claim result.equals(@top(), @bottom())

  match @kind {
    :measure(_) => @number
    :percentage => @number.over(Fraction.whole(100)) else panic("100 isn't zero")
  }
}

pub fn Amount.apply(self, operator: Operator, other: Amount) -> Amount {
  claim if succeeds and operator is :plus | :minus { @kind == other.kind and result.kind == @kind }
  claim (fails Mistake.mixed_units(_, _)) == (operator is :plus | :minus and @kind != other.kind)
  claim if succeeds and operator is :times | :over {
    every unit: Unit {
      result.kind.units().power(unit)
        == @kind.units().power(unit)
          + other.kind.units().power(unit) * if operator == :times { 1 } else { -1 }
    }
  }

  // The arithmetic is exact.
  claim (fails Mistake.divided_by_zero) == (operator == :over and other.top() == 0)
  claim if succeeds {
    (a, b, c, d) = (@top(), @bottom(), other.top(), other.bottom())
    match operator {
      :plus => result.top() * (b * d) == (a * d + c * b) * result.bottom()
      :minus => result.top() * (b * d) == (a * d - c * b) * result.bottom()
      :times => result.top() * (b * d) == (a * c) * result.bottom()
      :over => c != 0 and result.top() * (b * c) == (a * d) * result.bottom()
    }
  }

  if operator is :plus | :minus and @kind != other.kind {
    fail Mistake.mixed_units(@kind.described(), other.kind.described())
  }

  number = match operator {
    :plus => @number.plus(other.number)
    :minus => @number.minus(other.number)
    :times => @factor().times(other.factor())
    :over => @factor().over(other.factor()) else fail Mistake.divided_by_zero
  }

  proof if operator == :over { quotient_is_exact(self, other, number) }

  if max(number.top.magnitude.bit_length(), number.bottom.magnitude.bit_length()) > max_bits {
    fail Mistake.too_many_digits
  }

  kind: Kind = match operator {
    :plus | :minus => @kind
    :times => :measure(@kind.units().times(other.kind.units()))
    :over => :measure(@kind.units().over(other.kind.units()))
  }

  Amount { number, kind }
}

proof fn quotient_is_exact(left: Amount, right: Amount, ratio: Fraction) {
  require left.factor().over(right.factor()) == ratio
  claim ratio.equals(left.top() * right.bottom(), left.bottom() * right.top())

  (a, b, c, d) = (left.top(), left.bottom(), right.top(), right.bottom())
  (left_top, left_bottom) = (left.factor().top.value(), left.factor().bottom.value())
  (right_top, right_bottom) = (right.factor().top.value(), right.factor().bottom.value())
  (top, bottom) = (ratio.top.value(), ratio.bottom.value())
  prove left_bottom > 0 and right_bottom > 0
  prove top * (left_bottom * right_top) * (b * d) == (left_top * right_bottom) * bottom * (b * d)
  prove top * (b * c) * (left_bottom * right_bottom)
    == (a * d) * bottom * (left_bottom * right_bottom)
}

pub fn Amount.written(self) -> Text {
  match @kind {
    :percentage => "{@number.written()}%"
    :measure(units) if units.is_plain() => @number.written()
    :measure(units) => "{@number.written()} {units.written(is_one: @number == Fraction.whole(1))}"
  }
}
