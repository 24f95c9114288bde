// What one party has earned and owes, and the cash that this leaves it.
import big { Integer, Nat }
import ./amount { Amount }
import ./formula { Name }
import ./fraction { Fraction }
import ./mistake { Mistake }
import ./shares { francs_kind }

pub fn is_negative(number: Integer) -> Bool {
  claim result == (number.value() < 0)

  number.compare(Integer.from_int(0)) < 0
}

pub fn as_debt(amount: Amount) -> Nat {
  claim succeeds == (amount.kind == francs_kind and amount.bottom() == 1 and amount.top() >= 0)
  claim if succeeds { result.value() == amount.top() }

  if amount.kind != francs_kind or not amount.number.is_whole() or is_negative(amount.number.top) {
    fail Mistake.bad_debt
  }

  amount.number.top.magnitude
}

// The part of a party's earnings that may be kept back for its debts.
pub type Limit { pub readonly percent: Fraction }
  claim 0 <= @percent.top.value() <= 100 * @percent.bottom.value()

pub fn Limit.full() -> Limit { Limit { percent: Fraction.whole(100) } }

pub fn Limit.new(amount: Amount) -> Limit {
  claim succeeds == (amount.kind == :percentage and 0 <= amount.top() <= amount.bottom())
  claim if succeeds { result.percent == amount.number }

  percent = amount.number
  is_in_range =
    not is_negative(percent.top) and percent.top.compare(percent.bottom.mul_int(100)) <= 0
  if amount.kind != :percentage or not is_in_range { fail Mistake.bad_limit }
  Limit { percent }
}

spec fn Limit.allows(self, kept: Int, earned: Int) -> Bool {
  kept * (100 * @percent.bottom.value()) <= earned * @percent.top.value()
}

// The smallest coin in which cash can be paid.
pub type Coin { pub readonly francs: Integer }
  claim @francs.value() > 0

pub fn Coin.one_franc() -> Coin { Coin { francs: Integer.from_int(1) } }

pub fn Coin.new(amount: Amount) -> Coin {
  claim succeeds == (amount.kind == francs_kind and amount.bottom() == 1 and amount.top() > 0)
  claim if succeeds { result.francs.value() == amount.top() }

  francs = amount.number.top
  if amount.kind != francs_kind or not amount.number.is_whole() or francs.sign() <= 0 {
    fail Mistake.bad_coin
  }

  Coin { francs }
}

pub data Account { party: Name, earned: Integer, debts: Nat }

pub data Balance { cash: Integer, still_owed: Integer }

pub fn Account.balance(self, limit: Limit) -> Balance {
  spec earned = @earned.value()
  spec cash = result.cash.value()
  spec owed = result.still_owed.value()

  // No franc is made or lost, nobody has to hand over cash, and nobody gets more than they earned.
  claim cash - owed == earned - @debts.value()
  claim 0 <= cash <= max(earned, 0) and owed >= 0

  // No more than the limit is kept back, and a debt only remains if another franc would be too
  // much.
  claim if earned >= 0 {
    limit.allows(earned - cash, earned)
      and (owed == 0 or not limit.allows(earned - cash + 1, earned))
  }

  debts = @debts.to_integer()
  if is_negative(@earned) {
    return Balance { cash: Integer.from_int(0), still_owed: debts.sub(@earned) }
  }

  most = @earned.mul(limit.percent.top).div_rem_floor(limit.percent.bottom.mul_int(100))
    else panic("the bottom isn't zero")
  prove limit.allows(most.quotient.value(), earned)
  kept = if debts.compare(most.quotient) < 0 { debts } else { most.quotient }
  Balance { cash: @earned.sub(kept), still_owed: debts.sub(kept) }
}

// `is_rounded` says whether paying in coins changed the cash.
pub data Payment { cash: Integer, still_owed: Integer, due: Integer, is_rounded: Bool }

pub fn Account.payment(self, limit: Limit, coin: Coin) -> Payment {
  spec earned = @earned.value()
  spec cash = result.cash.value()
  spec gain = cash - @balance(limit).cash.value()
  spec size = coin.francs.value()

  // No franc is made or lost, nothing is negative, and nobody both owes and is due.
  claim cash + result.due.value() - result.still_owed.value() == earned - @debts.value()
  claim cash >= 0 and min(result.due.value(), result.still_owed.value()) == 0

  claim cash % size == 0 and -size < gain < size
  claim result.is_rounded == (gain != 0)

  // It's the nearest coin, and a half goes up. But if a debt remains, nothing is paid short.
  claim if @balance(limit).still_owed.value() == 0 { -size < 2 * gain <= size } else { gain >= 0 }

  // However it's rounded, no more than the limit goes to repay debts.
  claim limit.allows(@debts.value() - result.still_owed.value(), max(earned, 0))

  unrounded = @balance(limit)

  // If a debt remains, all that the limit allows is kept back already. A franc paid short would
  // come off that debt too, and pass the limit.
  rounding: Round = if unrounded.still_owed.is_zero() { :half_up } else { :ceiling }
  coins = unrounded.cash.div_rounded(coin.francs, rounding) else panic("a coin is above 0")
  cash = coins.mul(coin.francs)

  paid_over = cash.sub(unrounded.cash)
  owed = unrounded.still_owed.add(paid_over)
  due = if is_negative(owed) { owed.neg() } else { Integer.from_int(0) }
  Payment { cash, still_owed: owed.add(due), due, is_rounded: not paid_over.is_zero() }
}
