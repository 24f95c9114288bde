// What one party owes.
import big { Nat }
import ./amount { Amount }
import ./mistake { Mistake }
import ./shares { francs_kind }

pub fn as_debt(amount: Amount) -> Nat {
  if amount.kind != francs_kind or not amount.number.is_whole() or amount.number.top.negative {
    fail Mistake.bad_debt
  }

  amount.number.top.magnitude
}
