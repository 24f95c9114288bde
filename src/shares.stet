// Divides money by the agreed shares, in whole francs.
import decimal
import ./amount { Amount, Kind }
import ./formula { Name }
import ./fraction { Fraction }
import ./mistake { Mistake }
import ./units { Units }

pub data Share { party: Name, size: Amount }

// `weights` are the parties' shares, scaled up to whole numbers.
pub type Agreement { parties: List<Name>, weights: List<Int> }
  claim @parties.size == @weights.size

// `francs` has what each party gets.
pub type Payout { total: Int, parties: List<Name>, francs: List<Int> }
  claim @parties.size == @francs.size and @francs.sum() == @total

const francs_kind: Kind = :measure(Units { francs: 1 })

pub fn Agreement.new(shares: [Share]) -> Agreement {
  var named = Set<Text>()
  for share in shares {
    if not named.add(share.party.key) { fail Mistake.party_twice(share.party.text) }
    if not share.size.kind.units().is_plain() or share.size.number.top.negative {
      fail Mistake.bad_share(share.party.text)
    }
  }

  sizes = shares.map(share => share.size.factor())
  if sizes.all(size => size.top.is_zero()) { fail Mistake.no_shares }
  weights = as_whole_numbers(sizes)

  // Percentages and fractions are parts of one whole, so any other total is a slip. Going by their
  // proportions would quietly give everyone something other than what was written.
  var total = Fraction.whole(0)
  for size in sizes { total = total.plus(size) }
  are_parts = shares.any(share => share.size.kind == :percentage)
    or sizes.all(size => size.top.compare(size.bottom) < 0)
  if are_parts and total != Fraction.whole(1) {
    fail Mistake.shares_not_whole(as_percentage(total))
  }

  Agreement { parties: shares.map(share => share.party), weights }
}

// Multiplies all the sizes by the least number that makes them whole.
fn as_whole_numbers(sizes: [Fraction]) -> List<Int> {
  claim if succeeds { result.size == sizes.size }

  var scale = 1
  for size in sizes {
    missing = size.times(Fraction.whole(scale)).bottom
    scale = missing.mul_int(scale).to_int() else fail Mistake.too_many_digits
  }

  sizes.map(
    size => size.times(Fraction.whole(scale)).top.to_int() else fail Mistake.too_many_digits
  )
}

fn as_percentage(part: Fraction) -> Text { "{part.times(Fraction.whole(100)).written()}%" }

// The odd francs go to those who lost most by rounding, and on a tie to the first named.
pub fn Agreement.divide(self, amount: Amount) -> Payout {
  claim succeeds
    == (amount.kind == francs_kind
      and amount.number.is_whole()
      and Int.min_value() <= amount.number.top.value() <= Int.max_value())

  // What's paid out is exactly the amount that was given.
  claim if succeeds {
    amount.kind == francs_kind
      and result.francs.sum() * amount.number.bottom.value() == amount.number.top.value()
      and result.parties == @parties
  }

  // Nobody is a franc or more from their exact share.
  claim if succeeds {
    every i in 0..@weights.size {
      (result.francs[i] - 1) * @weights.sum()
        < result.total * @weights[i]
        < (result.francs[i] + 1) * @weights.sum()
    }
  }

  if amount.kind != francs_kind { fail Mistake.not_francs(amount.kind.described()) }
  if not amount.number.is_whole() { fail Mistake.not_whole_francs(amount.written()) }
  total = amount.number.top.to_int() else fail Mistake.too_many_digits
  francs = decimal.split_by_weights(total, @weights)
    else panic("no agreed share is negative, and one is positive")
  Payout { total, parties: @parties, francs }
}

// The name by which other lines use what a party gets, as in "crew pay".
pub fn pay_key(party: Name) -> Text { "{party.key} pay" }

pub fn Payout.pay(self, key: Str) -> Amount? {
  in_francs(@francs[try @parties.find_where(party => pay_key(party) == key)])
}

pub fn Agreement.written(self) -> Text {
  var total = Fraction.whole(0)
  for weight in @weights { total = total.plus(Fraction.whole(weight)) }
  listed(@parties, at => {
    as_percentage(Fraction.whole(@weights[at]).over(total) else panic("one share is positive"))
  })
}

pub fn Payout.written(self) -> Text {
  "{in_francs(@total).written()}: {listed(@parties, at => Fraction.whole(@francs[at]).written())}"
}

fn in_francs(francs: Int) -> Amount { Amount { number: Fraction.whole(francs), kind: francs_kind } }

fn listed(parties: [Name], portion: fn(Int) -> Text) -> Text {
  List.filled_by(parties.size, at => "{portion(at)} for {parties[at].text}").join(", ")
}
