// Generated settlements, checked against a slow model that shares nothing with the program.
import ./sheet

type Party = crew | boat | awa | ibou | pape
type Francs = Int where -30 <= it <= 90
type Weight = Int where 1 <= it <= 3
type Percent = Int where -1 <= it <= 101
type Coin = Int where -1 <= it <= 25

// `rest` is a name that one of the files defines.
type Operand = francs(Francs) | pay(Party) | rest
data Sum { first: Operand, less: Operand, more: Operand = :francs(0) }

data Portion { party: Party, weight: Weight }
type Portions = List<Portion> where 1 <= it.size <= 2

data Division { amount: Sum, portions: Portions }
type Line = division(Division) | debt(Party, Sum) | unmarked_debt(Party) | unmarked_division(Party)
type Lines = List<Line> where it.size <= 4

data Trip { lines: List<Line>, rest: Sum, limit: Percent?, coin: Coin?, are_names_in_note: Bool }

fn Operand.typed(self) -> Text {
  match self {
    :francs(francs) => "{francs} F"
    :pay(party) => "{party.name} pay"
    :rest => "the rest"
  }
}

fn Sum.typed(self) -> Text { "{@first.typed()} - {@less.typed()} + {@more.typed()}" }

fn Line.typed(self) -> Text {
  match self {
    :division(Division { amount, portions }) => {
      shares = portions.map(portion => "{portion.weight} for {portion.party.name}")
      "divide {amount.typed()} by {shares.join(", ")} =>"
    }
    :debt(party, amount) => "{party.name} owes {amount.typed()} =>"
    :unmarked_debt(party) => "{party.name} owes 5 F"
    :unmarked_division(party) => "divide 5 F equally among {party.name}"
  }
}

// The odd franc of two shares goes to the first, unless the second lost more.
fn Division.share(self, party: Party, total: Int) -> Int {
  whole = @portions.sum(portion => portion.weight)
  first = total.sign() * ((2 * total.abs() * @portions[0].weight + whole) / (2 * whole))
  at = @portions.find_where(portion => portion.party == party) else return 0
  if at == 0 { first } else { total - first }
}

fn Division.parties(self) -> List<Party> { @portions.map(portion => portion.party) }

fn Trip.divisions(self) -> List<Division> {
  @lines.filter_map(line => if line is :division(division) { some(copy division) } else { none })
}

// None stands for an error. There are six names, so a deeper search is going in a circle.
fn Trip.value(self, operand: Operand, depth: Int = 0) -> Int? {
  if depth > 6 { return none }
  match operand {
    :francs(francs) => francs
    :rest => @total(@rest, depth + 1)
    :pay(party) => {
      [division] = @divisions().filter(other => other.parties().has(party)) else return none
      division.share(party, try @divided(division, depth + 1))
    }
  }
}

fn Trip.total(self, sum: Sum, depth: Int = 0) -> Int? {
  (try @value(sum.first, depth)) - (try @value(sum.less, depth)) + (try @value(sum.more, depth))
}

fn Trip.divided(self, division: Division, depth: Int = 0) -> Int? {
  if division.parties() is [first, second] and first == second { return none }
  @total(division.amount, depth)
}

fn Trip.uses(self, sum: Sum, party: Party) -> Bool {
  [sum.first, sum.less, sum.more].any(
    one => one == :pay(party) or (one == :rest and @uses(@rest, party))
  )
}

fn Trip.adds(self, sum: Sum, party: Party) -> Bool {
  [sum.first, sum.more].any(one => one == :pay(party) or (one == :rest and @adds(@rest, party)))
}

fn known(francs: Int?) -> Int { francs else panic("no line has an error") }

fn Trip.shares(self, party: Party) -> Int {
  @divisions().sum(division => division.share(party, known(@divided(division))))
}

fn Trip.divided_out_of(self, party: Party) -> Int {
  @divisions().filter(one => @uses(one.amount, party)).sum(one => known(@divided(one)))
}

fn Trip.debts(self, party: Party) -> Int {
  @lines.sum(line => if line is :debt(who, sum) and who == party { known(@total(sum)) } else { 0 })
}

fn Trip.parties(self) -> List<Party> {
  Set.of(@divisions().flat_map(division => division.parties())).keys()
}

fn Trip.has_error(self) -> Bool {
  @lines.any(line => match line {
    :division(division) => @divided(division) is none
    :debt(_, amount) => not (@total(amount) is some(francs) and francs >= 0)
    :unmarked_debt(_) | :unmarked_division(_) => false
  })
}

fn Trip.refusals(self) -> List<Text> {
  var found = List<Text>()
  for at, line in @lines {
    match line {
      :division(Division { amount, .. }) => if Party.all.count(party => @adds(amount, party)) > 1 {
        found.push("line {at + 1} divides the pay of two parties: divide each on its own line")
      } else if Party.all.any(party => @uses(amount, party) and not @adds(amount, party)) {
        found.push("line {at + 1} subtracts a pay: write its amount without that pay")
      }
      :debt(party, _) => if not @parties().has(party) {
        found.push("line {at + 1} has a debt for \"{party.name}\", who has no share")
      }
      :unmarked_debt(_) =>
        found.push("line {at + 1} may be a debt: give it a line and a marker of its own")
      :unmarked_division(_) =>
        found.push("line {at + 1} may be a division: give it a line and a marker of its own")
    }
  }

  for party in Party.all {
    if @divided_out_of(party) > max(@shares(party), 0) {
      found.push("more than \"{party.name} pay\" is divided")
    }
  }

  if @limit is some(percent) and not (0 <= percent <= 100) {
    found.push(`"repayment limit" has to be from 0% to 100%`)
  }

  if @coin is some(francs) and francs <= 0 {
    found.push(`"smallest coin" has to be whole francs, and above 0`)
  }

  found
}

fn Trip.may_keep(self, francs: Int, earned: Int) -> Bool {
  francs * 100 <= max(earned, 0) * (@limit else 100)
}

fn Trip.answer(self) -> Text {
  var total = 0, entries = List<Text>()
  for party in @parties() {
    (earned, debts) = (@shares(party) - @divided_out_of(party), @debts(party))
    if earned == 0 and debts == 0 { continue }

    // A franc at a time is kept back.
    var kept = 0
    while kept < debts and @may_keep(kept + 1, earned) { kept += 1 }

    (exact, left) = if earned < 0 { (0, debts - earned) } else { (earned - kept, debts - kept) }

    // Each pile of coins is tried, unless what it takes off the debt would pass the limit.
    cash = List
        .filled_by(exact + 1, count => count * (@coin else 1))
        .filter(pile => @may_keep(kept + min(exact - pile, left), earned))
        .min_by(pile => ((pile - exact).abs(), -pile))
      else panic("the largest pile isn't short")
    owed = left + cash - exact
    brackets = if owed < 0 {
      " (earned {figure(earned)}, is due {figure(-owed)})"
    } else if debts > 0 or earned < 0 or cash != exact {
      " (earned {figure(earned)}, still owes {figure(owed)})"
    } else {
      ""
    }

    entries.push("{figure(cash)} for {party.name}{brackets}")
    total += cash
  }

  if entries.is_empty() { return "0 francs in cash" }
  "{figure(total)} {if total == 1 { "franc" } else { "francs" }} in cash: {entries.join(", ")}"
}

fn figure(francs: Int) -> Text { francs.with_commas().replace(",", " ") }

fn expect_agreement(trip: Trip) {
  var names = "rest = {trip.rest.typed()}\n"
  if trip.limit is some(percent) { names.add("repayment limit = {percent}%\n") }
  if trip.coin is some(francs) { names.add("smallest coin = {francs} F\n") }
  (own, prices) = if trip.are_names_in_note { (names[..], "") } else { ("", names[..]) }

  lines = trip.lines.map(line => "{line.typed()}\n").join("")
  filled = sheet.fill("{lines}settle up => \{stale}\n{own}", prices)
  expect sheet.fill(filled.text, prices) == filled

  answer = filled.text.lines()[trip.lines.size].trim_prefix("settle up => \{").trim_suffix("}")
  if trip.has_error() {
    expect answer.starts_with("error: depends on line ")
  } else if trip.refusals().is_empty() {
    expect answer == trip.answer()
  } else {
    expect trip.refusals().any(refusal => answer == "error: {refusal}")
  }
}

test "any settlement agrees with the model" (
  lines: Lines,
  rest: Sum,
  limit: Percent?,
  coin: Coin?,
  are_names_in_note: Bool,
) {
  expect_agreement(Trip { lines, rest, limit, coin, are_names_in_note })
}

fn division(first: Operand, less: Francs, parties: [Party; 2], weight: Weight) -> Line {
  :division(Division {
    amount: Sum { first, less: :francs(less) },
    portions: [Portion { party: parties[0], weight }, Portion { party: parties[1], weight: 2 }],
  })
}

// Drawn lines are mostly errors. Here a pay is divided and divided again, at a profit or a loss.
test "a chain of divisions agrees with the model" (
  francs: [Francs; 4],
  weight: Weight,
  debts: List<(Party, u8)>,
  limit: Percent?,
  coin: Coin?,
  are_names_in_note: Bool,
) {
  rest = Sum { first: :pay(:crew), less: :francs(francs[1]) }
  lines = debts.map(((party, debt)) => Line.debt(party, Sum {
    first: :francs(debt % 40),
    less: :francs(0),
  }))
    + [
      division(:francs(francs[0]), 0, [:crew, :boat], weight),
      division(:rest, 0, [:awa, :ibou], weight),
      division(:pay(:awa), francs[2], [:pape, :ibou], weight),
      division(:pay(:boat), francs[3], [:ibou, :pape], weight),
    ]
  for ordered in [lines.reversed(), lines] {
    expect_agreement(Trip { lines: ordered, rest, limit, coin, are_names_in_note })
  }
}

test "every mix of two pays in an amount agrees with the model" {
  operands: List<Operand> = [:francs(4), :pay(:crew), :pay(:boat), :rest]
  (first, less, more) = (each(operands), each(operands), each(operands))
  lines = [
    division(:francs(90), 0, [:crew, :boat], 3),
    Line.division(Division {
      amount: Sum { first, less, more },
      portions: [Portion { party: :awa, weight: 1 }],
    }),
  ]
  for rest_first in operands[..3] {
    for rest_less in operands[..3] {
      rest = Sum { first: rest_first, less: rest_less }
      expect_agreement(Trip { lines, rest, limit: none, coin: none, are_names_in_note: true })
    }
  }
}

// Here nothing is refused, and most debts reach the limit.
test "rounding a debtor's cash agrees with the model" (
  francs: u8,
  debt: u8,
  percent: u8,
  coin: u8,
) {
  rest = Sum { first: :francs(debt % 40), less: :francs(0) }
  lines = [division(:francs(francs % 91), -30, [:awa, :ibou], 1), Line.debt(:ibou, rest)]
  expect_agreement(Trip {
    lines,
    rest,
    limit: Percent(percent % 101),
    coin: Coin(1 + coin % 25),
    are_names_in_note: true,
  })
}
