import ./units { Unit }

fn measured(n: Int, units: Units) -> Amount {
  Amount { number: Fraction.whole(n), kind: :measure(units) }
}

fn of(n: Int, unit: Unit) -> Amount { measured(n, Units.of(unit)) }

fn percent(n: Int) -> Amount { Amount { number: Fraction.whole(n), kind: :percentage } }

test "units cancel as they're multiplied and divided" {
  price = of(990, :franc).apply(:over, of(1, :liter))
  expect price.written() == "990 francs per liter"
  expect of(40, :liter).apply(:times, price).written() == "39 600 francs"
  expect of(990, :franc).apply(:over, price).written() == "1 liter"
  expect of(50, :crate).apply(:over, of(4, :crate)).written() == "12.5"
}

test "only amounts in the same unit are added or subtracted" {
  left = each(Unit.all)
  right = each(Unit.all)
  (operator, expected) = each((Operator.plus, 7), (Operator.minus, 3))
  if left == right {
    expect of(5, left).apply(operator, of(2, right)) == of(expected, left)
  } else {
    expect of(5, left).apply(operator, of(2, right)) fails :mixed_units(_, _)
  }
}

test "a percentage multiplies anything, but is only added to another" {
  expect percent(10).apply(:times, of(250, :franc)).written() == "25 francs"
  expect percent(100).apply(:minus, percent(15)).written() == "85%"
  expect measured(200, Units {}).apply(:plus, percent(10)) fails :mixed_units(
    "a plain number",
    "a percentage",
  )
}

test "what can't be worked out is a mistake" {
  expect of(1, :franc).apply(:over, of(0, :liter)) fails :divided_by_zero

  var large = measured(1 << 32, Units {})
  for _ in 0..6 { large = large.apply(:times, large) }
  expect large.apply(:times, large) fails :too_many_digits
}

test "an answer has at most one unit, per one other" {
  expect Units {}.makes_sense() and Units { kilograms: 1, crates: -1 }.makes_sense()
  expect not Units { francs: 2 }.makes_sense() and not Units { crates: -1 }.makes_sense()

  crates_priced_by_weight = Units { francs: 1, crates: 1, kilograms: -1 }
  expect not crates_priced_by_weight.makes_sense()
  expect crates_priced_by_weight.written() == "francs × crates per kg"
}

test "units have English and French spellings" {
  expect ["fcfa", "kilos", "litre", "crates", "boat", ""].map(word => Unit.spelled(word))
    == [some(Unit.franc), some(:kilogram), some(:liter), some(:crate), none, none]
}
