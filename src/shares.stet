// Divides money by the agreed shares, in whole francs.
import ./amount { Amount, Kind }
import ./formula { Name }
import ./fraction { Fraction }
import ./mistake { Mistake }
import ./odd_francs
import ./units { Units }

pub data Share { party: Name, size: Amount }

// `weights` are the parties' shares, scaled up to whole numbers.
pub type Agreement { parties: List<Name>, weights: List<Int> }
  claim @parties.size == @weights.size and are_distinct(@parties)
  claim @weights.sum() > 0 and every weight in @weights { weight >= 0 }

// `francs` has what each party gets.
pub type Payout {
  pub readonly total: Int,
  pub readonly parties: List<Name>,
  pub readonly francs: List<Int>,
}
  claim @parties.size == @francs.size and @francs.sum() == @total and are_distinct(@parties)

spec fn are_distinct(parties: [Name]) -> Bool {
  every i in 0..parties.size {
    every j in 0..i { parties[j].key != parties[i].key }
  }
}

pub const francs_kind: Kind = :measure(Units { francs: 1 })

// Each weight is its party's share, as it was written, times `scale`.
spec fn are_scaled(weights: [Int], shares: [Share], scale: Int) -> Bool {
  scale > 0 and weights.size == shares.size and every i in 0..shares.size {
    weights[i] * shares[i].size.bottom() == shares[i].size.top() * scale
  }
}

spec fn are_parts_of_one(shares: [Share]) -> Bool {
  (any share in shares { share.size.kind == :percentage })
    or every share in shares { share.size.top() < share.size.bottom() }
}

pub fn Agreement.new(shares: [Share]) -> Agreement {
  // The weights have the written proportions, and a party that was promised 60% has just that.
  claim if succeeds {
    result.parties == shares.map(share => share.party) and any scale: Int {
      are_scaled(result.weights, shares, scale)
        and if are_parts_of_one(shares) { result.weights.sum() == scale }
    }
  }

  var named = Set<Text>()
  for at, share in shares {
    invariant every i in 0..at { named.has(shares[i].party.key) }
    invariant every i in 0..at {
      every j in 0..i { shares[j].party.key != shares[i].party.key }
    }

    if not named.add(share.party.key) { fail Mistake.party_twice(share.party.text) }
    if not share.size.kind.units().is_plain() or share.size.number.top.negative {
      fail Mistake.bad_share(share.party.text)
    }
  }

  if shares.all(share => share.size.number.top.is_zero()) { fail Mistake.no_shares }
  (weights, scale) = as_whole_numbers(shares)
  prove every i in 0..shares.size { shares[i].size.top() >= 0 and shares[i].size.bottom() > 0 }
  prove every i in 0..shares.size {
    weights[i] >= 0 and (weights[i] > 0) == (shares[i].size.top() > 0)
  }

  prove any i in 0..weights.size { weights[i] > 0 }
  prove weights.sum() > 0

  // Percentages and fractions are parts of one whole, so any other total is a slip. Going by their
  // proportions would quietly give everyone something other than what was written.
  are_parts =
    shares.any(share => share.size.kind == :percentage) or weights.all(weight => weight < scale)
  if are_parts and weights.sum(weight => i128(weight)) != scale {
    fail Mistake.shares_not_whole(as_percentage(total_of(weights), Fraction.whole(scale)))
  }

  Agreement { parties: shares.map(share => share.party), weights }
}

// Multiplies all the shares by the least number that makes them whole, and returns that too.
fn as_whole_numbers(shares: [Share]) -> (List<Int>, Int) {
  claim if succeeds { are_scaled(result.0, shares, result.1) }

  var weights = List<Int>(), scale = 1
  for at, share in shares {
    // When the scale has to grow, the weights so far grow with it.
    invariant are_scaled(weights, shares[..at], scale)

    scaled = share.size.factor().times(Fraction.whole(scale))
    missing = scaled.bottom.to_int() else fail Mistake.too_many_digits
    proof scales_exactly(share.size, scale, scaled)
    spec before = weights
    spec old_scale = scale
    if missing > 1 {
      scale = scale.checked_mul(missing) else fail Mistake.too_many_digits
      weights = weights.map(weight => weight.checked_mul(missing) else fail Mistake.too_many_digits)
    }

    prove missing >= 1 and scale == old_scale * missing
    prove every i in 0..at { weights[i] == before[i] * missing }
    prove every i in 0..at {
      weights[i] * shares[i].size.bottom() == shares[i].size.top() * scale
    }

    weights.push(scaled.top.to_int() else fail Mistake.too_many_digits)
  }

  (weights, scale)
}

proof fn scales_exactly(size: Amount, scale: Int, scaled: Fraction) {
  require scaled.equals(size.factor().top.value() * scale, size.factor().bottom.value())
  claim scaled.equals(size.top() * scale, size.bottom())
}

fn total_of(weights: [Int]) -> Fraction {
  var total = Fraction.whole(0)
  for weight in weights { total = total.plus(Fraction.whole(weight)) }
  total
}

fn as_percentage(part: Fraction, whole: Fraction) -> Text {
  ratio = part.over(whole) else panic("the whole is above 0")
  "{ratio.times(Fraction.whole(100)).written()}%"
}

pub fn Agreement.divide(self, amount: Amount) -> Payout {
  claim succeeds
    == (amount.kind == francs_kind
      and amount.number.is_whole()
      and Int.min_value() <= amount.number.top.value() <= Int.max_value())

  // What's paid out is exactly the amount that was given.
  claim if succeeds {
    amount.kind == francs_kind
      and result.francs.sum() * amount.number.bottom.value() == amount.number.top.value()
      and result.parties == @parties
  }

  // Nobody is a franc or more from their exact share.
  claim if succeeds {
    every i in 0..@weights.size {
      (result.francs[i] - 1) * @weights.sum()
        < result.total * @weights[i]
        < (result.francs[i] + 1) * @weights.sum()
    }
  }

  // The odd francs go to those who lost most by rounding, and on a tie to the first named.
  claim if succeeds {
    odd_francs.are_by_the_rule(result.francs, result.total, @weights)
  }

  if amount.kind != francs_kind { fail Mistake.not_francs(amount.kind.described()) }
  if not amount.number.is_whole() { fail Mistake.not_whole_francs(amount.written()) }
  total = amount.number.top.to_int() else fail Mistake.too_many_digits
  francs = odd_francs.split(total, @weights)
  Payout { total, parties: @parties, francs }
}

// The name by which other lines use what a party gets, as in "crew pay".
pub fn pay_key(party: Name) -> Text { "{party.key} pay" }

pub fn party_key(pay: Str) -> Str { pay.trim_suffix(" pay") }

pub fn is_pay_key(key: Str) -> Bool { key.ends_with(" pay") }

// A party's name and then "pay" stands for that party's own francs, and no other name stands for
// any.
pub spec fn Payout.is_pay_of(self, key: Str, pay: Amount?) -> Bool {
  (every i in 0..@parties.size {
    if key.bytes == @parties[i].key.bytes + " pay".bytes {
      pay is some(amount) and amount.kind == francs_kind and amount.number.equals(@francs[i], 1)
    }
  }) and (pay is none or any party in @parties { key.bytes == party.key.bytes + " pay".bytes })
}

pub fn Payout.pay(self, key: Str) -> Amount? {
  claim @is_pay_of(key, result)

  in_francs(@francs[try @parties.find_where(party => pay_key(party) == key)])
}

pub fn Agreement.written(self) -> Text {
  total = total_of(@weights)
  listed(@parties, at => as_percentage(Fraction.whole(@weights[at]), total))
}

pub fn Payout.written(self) -> Text {
  "{in_francs(@total).written()}: {listed(@parties, at => Fraction.whole(@francs[at]).written())}"
}

fn in_francs(francs: Int) -> Amount { Amount { number: Fraction.whole(francs), kind: francs_kind } }

fn listed(parties: [Name], portion: fn(Int) -> Text) -> Text {
  List.filled_by(parties.size, at => "{portion(at)} for {parties[at].text}").join(", ")
}
