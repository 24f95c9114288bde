// Generated trips with shares and divisions, checked against a slow model that shares nothing with
// the program.
import ./arithmetic_model { Figure, Label, Measure, Quantity, Ratio, Sum, ratio }
import ./sheet

table Party | text: Str | pay: Label {
  crew      | "crew"    | :crew_pay
  boat      | "boat"    | :boat_pay
  awa       | "Awa"     | :awa_pay
}

data Portion { size: Sum, party: Party }
type Portions = List<Portion> where 2 <= it.size <= 3

// What's typed before the last share of a list.
table Joiner | typed: Str {
  comma      | ", "
  both       | ", and "
  word       | " and "
}

data Split { portions: Portions, joiner: Joiner }

type Parties = List<Party> where 1 <= it.size <= 3

type Line =
  | amount(Label, Sum)
  | shares(Label, Split)
  | divide_by_name(Sum, Label)
  | divide_by_list(Sum, Split)
  | divide_equally(Sum, Parties, Joiner)
  | garbled_division(Sum)
  | ask(Sum)

type Lines = List<Line> where it.size <= 6

fn Split.typed(self) -> Text {
  each_one = @portions.map(portion => "{portion.size.typed()} for the {portion.party.text}")
  last = each_one.size - 1
  "{each_one[..last].join(", ")}{@joiner.typed}{each_one[last]}"
}

fn Line.typed(self) -> Text {
  match self {
    :amount(label, sum) => "{label.text} = {sum.typed()} =>"
    :shares(label, split) => "{label.text} = {split.typed()} =>"
    :divide_by_name(sum, label) => "divide {sum.typed()} by the {label.text} =>"
    :divide_by_list(sum, split) => "Divide {sum.typed()} by {split.typed()} =>"
    :divide_equally(sum, parties, joiner) =>
      "divide {sum.typed()} equally among {parties.map(party => party.text).join(joiner.typed)} =>"
    :garbled_division(sum) => "divide {sum.typed()} among the crew =>"
    :ask(sum) => "{sum.typed()} =>"
  }
}

fn Line.is_named(self, label: Label) -> Bool {
  self is :amount(name, _) | :shares(name, _) and name == label
}

// A party's part of the whole, or the francs that it gets.
data Part { party: Party, number: Ratio }

type Worth = amount(Quantity) | shares(List<Part>) | paid(Quantity, List<Part>)

fn total(numbers: [Ratio]) -> Ratio {
  var sum = ratio(0)
  for number in numbers { sum = sum.plus(number) }
  sum
}

// Rounds everyone down, and then hands out a franc at a time to whoever is owed most.
fn paid(amount: Quantity, parts: [Part]) -> Worth? {
  if amount.powers != Measure.money.powers or amount.number.floor() != amount.number { return none }
  if amount.number.top.to_int() is none { return none }

  sign = ratio(if amount.number.sign() < 0 { -1 } else { 1 })
  due = parts.map(part => amount.number.times(sign).times(part.number))
  var francs = due.map(exact => exact.floor())
  while total(francs) != total(due) {
    var most = 0
    for at in 1..parts.size {
      if due[at].minus(francs[at]).minus(due[most].minus(francs[most])).sign() > 0 { most = at }
    }

    francs[most] = francs[most].plus(ratio(1))
  }

  :paid(amount, List.filled_by(parts.size, at => Part {
    ..parts[at],
    number: francs[at].times(sign),
  }))
}

// The program keeps each share as a 64-bit number, over the least bottom that they have in common.
fn are_short_enough(sizes: [Ratio]) -> Bool {
  var scale = ratio(1)
  for size in sizes {
    scale = scale.times(Ratio { ..ratio(1), top: size.times(scale).bottom })
  }

  (sizes + [ratio(1)]).all(size => size.times(scale).top.to_int() is not none)
}

data Trip { note: List<Line>, prices: List<Line> }

fn Trip.chosen(self, is_wanted: fn(Line) -> Bool) -> List<Line> {
  if @note.any(is_wanted) { @note.filter(is_wanted) } else { @prices.filter(is_wanted) }
}

fn Trip.pays(self, line: Line, label: Label) -> Bool {
  split = match line {
    :divide_by_list(_, listed) => copy listed
    :divide_equally(_, parties, _) => return parties.any(party => party.pay == label)
    :divide_by_name(_, name) => {
      [:shares(_, named)] = @chosen(other => other.is_named(name)) else return false
      copy named
    }
    :amount(_, _) | :shares(_, _) | :garbled_division(_) | :ask(_) => return false
  }

  split.portions.any(portion => portion.party.pay == label)
}

fn Trip.may_pay_anyone(self, line: Line) -> Bool {
  :divide_by_name(_, name) = line else return line is :garbled_division(_)
  @chosen(other => other.is_named(name) or @pays(other, name)) is not [:shares(_, _)]
}

fn Trip.is_in_doubt(self, label: Label) -> Bool {
  Party.all.any(party => party.pay == label)
    and @note.any(line => @may_pay_anyone(line))
    and not @note.any(line => line.is_named(label) or @pays(line, label))
}

// None stands for an error. `waiting` has the labels that this one is being worked out for.
fn Trip.worth(self, label: Label, waiting: [Label]) -> Worth? {
  if waiting.has(label) or @is_in_doubt(label) { return none }
  [line] = @chosen(line => line.is_named(label) or @pays(line, label)) else return none
  worth = try @worked_out(line, waiting + [label])
  :paid(_, parts) = worth else return worth
  own = try parts.first_where(part => part.party.pay == label)
  :amount(Quantity { number: own.number, powers: Measure.money.powers })
}

fn Trip.amount(self, sum: Sum, waiting: [Label]) -> Quantity? {
  var known = Map<Label, Quantity>()
  for label in Label.all.filter(label => sum.typed().contains(label.text)) {
    :amount(quantity) = try @worth(label, waiting) else return none
    known[label] = quantity
  }

  sum.total(known)
}

fn Trip.parts(self, split: Split, waiting: [Label]) -> List<Part>? {
  var sizes = List<Ratio>(), has_percentage = false
  for portion in split.portions {
    size = try @amount(portion.size, waiting)
    if size.powers != Measure.plain.powers or size.number.sign() < 0 { return none }
    if split.portions.count(other => other.party == portion.party) > 1 { return none }
    sizes.push(size.factor())
    has_percentage = has_percentage or size.is_percentage
  }

  whole = total(sizes)
  if whole != ratio(1) and (has_percentage or sizes.all(size => size.floor() == ratio(0))) {
    return none
  }

  if not are_short_enough(sizes) { return none }
  List.filled_by(sizes.size, at => Part {
    party: split.portions[at].party,
    number: sizes[at].over(whole),
  })
}

fn Trip.worked_out(self, line: Line, waiting: [Label]) -> Worth? {
  match line {
    :amount(_, sum) | :ask(sum) => :amount(try @amount(sum, waiting))
    :shares(_, split) => :shares(try @parts(split, waiting))
    :divide_by_list(sum, split) => paid(try @amount(sum, waiting), try @parts(split, waiting))
    :divide_by_name(sum, label) => {
      :shares(parts) = try @worth(label, waiting) else return none
      paid(try @amount(sum, waiting), parts)
    }
    :divide_equally(sum, parties, _) => {
      if Set.of(parties).size < parties.size { return none }
      number = ratio(1).over(ratio(parties.size))
      paid(try @amount(sum, waiting), parties.map(party => Part { party, number }))
    }
    :garbled_division(_) => none
  }
}

fn Trip.answer(self, line: Line) -> Text? {
  worth = if line is :amount(label, _) | :shares(label, _) {
    @worth(label, [])
  } else {
    @worked_out(line, [])
  }

  match try worth {
    :amount(quantity) => quantity.expected()
    :shares(parts) => parts
      .map(part => "{part.number.times(ratio(100)).expected()}% for {part.party.text}")
      .join(", ")
    :paid(amount, parts) => {
      each_one = parts.map(part => "{part.number.expected()} for {part.party.text}")
      "{amount.expected()}: {each_one.join(", ")}"
    }
  }
}

fn expect_agreement(trip: Trip) {
  prices = trip.prices.map(line => line.typed()).join("\n")
  filled = sheet.fill(trip.note.map(line => "{line.typed()} \{stale}\n").join(""), prices)
  expect sheet.fill(filled.text, prices) == filled

  lines = filled.text.lines()
  expect lines.size == trip.note.size
  for at, line in trip.note {
    message = filled.problems.first_where(problem => problem.line == at + 1)?.message
    if trip.answer(line) is some(answer) {
      expect lines[at] == "{line.typed()} \{{answer}}" and message is none
    } else {
      expect message is some(error) and error.starts_with("error: ")
      expect lines[at] == "{line.typed()} \{{message else ""}}"
    }
  }
}

fn split_of(sizes: [Sum], joiner: Joiner = :comma) -> Split {
  portions = List.filled_by(sizes.size, at => Portion { size: sizes[at], party: Party.all[at] })
  Split { portions, joiner }
}

// Generated trips are mostly errors, so this price file gives every label a value.
fn full_prices(figures: [Figure; 3]) -> List<Line> {
  [
    :amount(:sales, :figure(:large, :money)),
    :amount(:hands, :figure(:seven, :plain)),
    :shares(:agreed, split_of(figures.map(figure => Sum.figure(figure, :plain)))),
    :divide_by_name(:label(:sales), :agreed),
  ]
}

test "any trip agrees with the model" (note: Lines, prices: Lines, figures: [Figure; 3]) {
  expect_agreement(Trip { note, prices })
  expect_agreement(Trip { note, prices: full_prices(figures) })
}

type Stake = whole(Figure) | part(Figure, Figure) | hands

fn Stake.sum(self) -> Sum {
  match self {
    :whole(figure) => :figure(figure, :plain)
    :part(top, bottom) => :joined(:figure(top, :plain), :over, :figure(bottom, :plain))
    :hands => :label(:hands)
  }
}

// Most of these are divided, at a profit or a loss, and many have odd francs and ties.
test "a trip's pay agrees with the model" (
  sales: Figure,
  costs: Figure,
  sizes: [Stake; 3],
  percent: Figure,
  joiner: Joiner,
) {
  proceeds = Sum.rounded(:joined(:figure(sales, :money), :minus, :figure(costs, :money)))
  rest = Sum.joined(
    :joined(:figure(:sixty, :percent), :plus, :figure(:forty, :percent)),
    :minus,
    :figure(percent, :percent),
  )
  sums = sizes.map(size => size.sum())
  for shares in [sums, copy sums[..2], [:figure(percent, :percent), rest]] {
    split = split_of(shares, joiner)
    asked = Party.all.map(party => Line.ask(:label(party.pay)))
    hands = Line.amount(:hands, :figure(:three, :plain))
    for division in [
      Line.divide_by_name(proceeds, :agreed),
      :divide_by_list(proceeds, split),
      :divide_equally(proceeds, split.portions.map(portion => portion.party), joiner),
    ] {
      expect_agreement(Trip { note: asked + [division, :shares(:agreed, split)], prices: [hands] })
    }
  }
}

// This knows nothing of the rule. Each note gets one slip, at every place after its first word.
test "whatever slip breaks a division, the crew's pay shows an error too" {
  shares = "60% for crew, 25% for boat and 15% for engine"
  (start, rest) = each(
    ("divide ", "1 000 F - 100 F by agreed shares"),
    ("divide ", "1 000 F equally among boat, crew and engine"),
    ("divide ", "round(1 000 F) by {shares}"),
    ("divide 1 000 F by custom =>\n", "custom = {shares}"),
  )
  prices = "agreed shares = {shares}\n" + each("crew pay = 7 F", "divide 7 F by agreed shares =>")
  for at in 0..rest.size {
    for slip in ["", "q", "0", " ", ",", ".", "(", "=", " for "] {
      for after in [rest[at..], rest[at + 1..]] {
        lines = sheet.fill("crew pay =>\n{start}{rest[..at]}{slip}{after} =>", prices).text.lines()
        if lines[1].contains("\{error: ") { expect lines[0].contains("\{error: ") }
      }
    }
  }
}
