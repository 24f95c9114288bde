// Generated calculations, checked against slow arithmetic that shares nothing with the program.
import big { Integer }
import ./sheet

// `bottom` is above 0.
pub data Ratio { top: Integer, bottom: Integer }

pub fn ratio(top: Int, bottom: Int = 1) -> Ratio {
  lowest(Integer.from_int(top), Integer.from_int(bottom))
}

fn divided(a: Integer, b: Integer) -> big.Division { a.div_rem_floor(b) else panic("b isn't 0") }

// By Euclid's method, which here ends on a divisor with the sign of `bottom`.
fn lowest(top: Integer, bottom: Integer) -> Ratio {
  var common = copy top, rest = copy bottom
  while not rest.is_zero() { (common, rest) = (rest, divided(common, rest).remainder) }
  Ratio { top: divided(top, common).quotient, bottom: divided(bottom, common).quotient }
}

pub fn Ratio.plus(self, other: Ratio) -> Ratio {
  lowest(@top.mul(other.bottom).add(@bottom.mul(other.top)), @bottom.mul(other.bottom))
}

pub fn Ratio.times(self, other: Ratio) -> Ratio {
  lowest(@top.mul(other.top), @bottom.mul(other.bottom))
}

pub fn Ratio.over(self, other: Ratio) -> Ratio {
  lowest(@top.mul(other.bottom), @bottom.mul(other.top))
}

pub fn Ratio.minus(self, other: Ratio) -> Ratio { @plus(other.times(ratio(-1))) }

pub fn Ratio.sign(self) -> Int { @top.sign() }

pub fn Ratio.floor(self) -> Ratio { Ratio { ..ratio(1), top: divided(@top, @bottom).quotient } }

fn Ratio.nearest(self) -> Ratio {
  sign = ratio(@sign())
  @times(sign).plus(ratio(1, 2)).floor().times(sign)
}

pub fn Ratio.expected(self) -> Text {
  exact = @times(ratio(100))
  hundredths = exact.nearest().top
  split = divided(hundredths.abs(), Integer.from_int(100))
  digits = split.quotient.decimal()

  var text = if exact.floor() == exact { "" } else { "about " }
  if hundredths.sign() < 0 { text.add("-") }
  for at in 0..digits.size {
    if at > 0 and (digits.size - at) % 3 == 0 { text.add(" ") }
    text.add(digits[at..at + 1])
  }

  cents = split.remainder.to_int() else panic("it's below 100")
  if cents % 10 > 0 {
    text.add(".{cents.zero_pad(2)}")
  } else if cents > 0 {
    text.add(".{cents / 10}")
  }

  text
}

pub table Figure | typed: Str | tenths: Int {
  one            | "1"        | 10
  two            | "two"      | 20
  three          | "3"        | 30
  seven          | "7"        | 70
  half           | "0,5"      | 5
  dozen          | "12.5"     | 125
  forty          | "forty"    | 400
  sixty          | "60"       | 600
  large          | "100 001"  | 1_000_010
  zero           | "0"        | 0
}

// The powers are of francs, kilograms, liters and crates.
pub table Measure | typed: Str          | powers: [Int; 4] {
  plain           | ""                  | [0, 0, 0, 0]
  money           | " F"                | [1, 0, 0, 0]
  percent         | "%"                 | [0, 0, 0, 0]
  weight          | " kilos"            | [0, 1, 0, 0]
  volume          | " L"                | [0, 0, 1, 0]
  crates          | " caisses"          | [0, 0, 0, 1]
  fish_price      | " F/kg"             | [1, -1, 0, 0]
  pump_price      | " francs per liter" | [1, 0, -1, 0]
  crate_weight    | " kg per crate"     | [0, 1, 0, -1]
}

pub table Label | text: Str {
  sales         | "sales"
  hands         | "hands"
  agreed        | "agreed shares"
  crew_pay      | "crew pay"
  boat_pay      | "boat pay"
  awa_pay       | "Awa pay"
}

pub table Sign | typed: Str   | rank: Int {
  plus         | "+"          | 1
  minus        | "-"          | 1
  times        | "×"          | 2
  over         | "/"          | 2
  divided_by   | "divided by" | 2
}

pub type Sum =
  | figure(Figure, Measure)
  | label(Label)
  | negated(Sum)
  | rounded(Sum)
  | joined(Sum, Sign, Sum)

// It only has the brackets that it needs, where it stands beside a sign of this rank.
pub fn Sum.typed(self, rank: Int = 0) -> Text {
  match self {
    :figure(figure, measure) => "{figure.typed}{measure.typed}"
    :label(label) => label.text
    :negated(inner) => "-{inner.typed(3)}"
    :rounded(inner) => "round({inner.typed()})"
    :joined(left, sign, right) => {
      text = "{left.typed(sign.rank)} {sign.typed} {right.typed(sign.rank + 1)}"
      if sign.rank < rank { "({text})" } else { text }
    }
  }
}

pub data Quantity { number: Ratio, powers: [Int; 4], is_percentage: Bool = false }

pub fn Quantity.factor(self) -> Ratio {
  @number.over(ratio(if @is_percentage { 100 } else { 1 }))
}

// None stands for an error.
fn Quantity.joined(self, sign: Sign, other: Quantity) -> Quantity? {
  if sign.rank == 1 {
    if @powers != other.powers or @is_percentage != other.is_percentage { return none }
    number = if sign == :plus { @number.plus(other.number) } else { @number.minus(other.number) }
    return Quantity { ..self, number }
  }

  var powers = @powers
  for at, power in other.powers {
    powers[at] += if sign == :times { power } else { -power }
  }

  if sign == :times {
    return Quantity { number: @factor().times(other.factor()), powers }
  }

  if other.number.sign() == 0 { return none }
  Quantity { number: @factor().over(other.factor()), powers }
}

fn Sum.partial(self, known: Map<Label, Quantity>) -> Quantity? {
  match self {
    :figure(figure, measure) => Quantity {
      number: ratio(figure.tenths, 10),
      powers: measure.powers,
      is_percentage: measure == :percent,
    }
    :label(label) => known.get(label)
    :negated(inner) =>
      inner.partial(known).map(it => Quantity { ..it, number: ratio(0).minus(it.number) })
    :rounded(inner) =>
      inner.partial(known).map(it => Quantity { ..it, number: it.number.nearest() })
    :joined(left, sign, right) => {
      quantity = try (try left.partial(known)).joined(sign, try right.partial(known))
      parts = [quantity.number.top, quantity.number.bottom]
      if parts.any(part => part.magnitude.bit_length() > 4096) { none } else { quantity }
    }
  }
}

// Any units will do on the way, but an answer has none, one, or one per another.
pub fn Sum.total(self, known: Map<Label, Quantity>) -> Quantity? {
  quantity = try @partial(known)
  used = quantity.powers.filter(power => power != 0).sorted()
  if used is [] | [1] | [-1, 1] { quantity } else { none }
}

pub fn Quantity.expected(self) -> Text {
  one = ["franc", "kg", "liter", "crate"]
  many = ["francs", "kg", "liters", "crates"]
  var text = @number.expected()
  if @is_percentage { text.add("%") }
  if @powers.find(1) is some(at) {
    text.add(" {if @number == ratio(1) { one[at] } else { many[at] }}")
  }

  if @powers.find(-1) is some(at) { text.add(" per {one[at]}") }
  text
}

fn expect_total(sum: Sum, known: Map<Label, Quantity> = Map(), prices: Str = "") {
  filled = sheet.fill("{sum.typed()} =>", prices)
  if sum.total(known) is some(quantity) {
    expect filled.text == "{sum.typed()} => \{{quantity.expected()}}" and filled.problems == []
  } else {
    expect filled.text.starts_with("{sum.typed()} => \{error: ") and filled.problems.size == 1
  }
}

// A name stands for its exact value, even if that's only shown as "about 0.33".
test "any calculation agrees with the model" (sum: Sum, bottoms: [u8; 6]) {
  var known = Map<Label, Quantity>(), prices = ""
  for at, label in Label.all {
    bottom = Int(bottoms[at]) + 1
    known[label] = Quantity { number: ratio(at + 1, bottom), powers: Measure.plain.powers }
    prices.add("{label.text} = {at + 1} / {bottom}\n")
  }

  expect_total(sum, known, prices)
}

test "any two kinds of amount are joined as in the model" (left: Figure, right: Figure) {
  for sign in Sign.all {
    for measure in Measure.all {
      for other in Measure.all {
        expect_total(:joined(:figure(left, measure), sign, :figure(right, other)))
      }
    }
  }
}

test "any two signs have the model's order and rounding" (figures: [Figure; 3], measure: Measure) {
  [a, b, c] = [
    Sum.figure(figures[0], measure),
    :figure(figures[1], :plain),
    :figure(figures[2], :plain),
  ]
  for first in Sign.all {
    for second in Sign.all {
      for sum in [
        Sum.joined(:joined(a, first, b), second, c),
        :joined(:negated(a), first, :joined(b, second, c)),
      ] {
        expect_total(sum)
        expect_total(:rounded(sum))
      }
    }
  }
}
