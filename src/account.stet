// What one party has earned and owes, and the cash that this leaves it.
import big { Integer, Nat }
import ./amount { Amount }
import ./formula { Name }
import ./fraction { Fraction }
import ./mistake { Mistake }
import ./shares { francs_kind }

pub fn as_debt(amount: Amount) -> Nat {
  if amount.kind != francs_kind or not amount.number.is_whole() or amount.number.top.negative {
    fail Mistake.bad_debt
  }

  amount.number.top.magnitude
}

// The part of a party's earnings that may be kept back for its debts.
pub type Limit { pub readonly percent: Fraction }
  claim 0 <= @percent.top.value() <= 100 * @percent.bottom.value()

pub fn Limit.full() -> Limit { Limit { percent: Fraction.whole(100) } }

pub fn Limit.new(amount: Amount) -> Limit {
  percent = amount.number
  is_in_range = not percent.top.negative and percent.top.compare(percent.bottom.mul_int(100)) <= 0
  if amount.kind != :percentage or not is_in_range { fail Mistake.bad_limit }
  Limit { percent }
}

pub data Account { party: Name, earned: Integer, debts: Nat }

pub data Balance { cash: Integer, still_owed: Integer }

pub fn Account.balance(self, limit: Limit) -> Balance {
  debts = @debts.to_integer()
  if @earned.negative {
    return Balance { cash: Integer.from_int(0), still_owed: debts.sub(@earned) }
  }

  most = @earned.mul(limit.percent.top).div_rem_floor(limit.percent.bottom.mul_int(100))
    else panic("the bottom isn't zero")
  kept = if debts.compare(most.quotient) < 0 { debts } else { most.quotient }
  Balance { cash: @earned.sub(kept), still_owed: debts.sub(kept) }
}
