import ./syntax
import ./token

fn worked_out(text: Str) -> Amount { syntax.read_formula(token.tokenize(text)).work_out(Map()) }

fn cash_and_debt(earned: Int, debt: Str, limit: Str) -> Text {
  balance = {
    party = Name { text: "Ibou", key: "ibou" }
    account = Account { party, earned: Integer.from_int(earned), debts: as_debt(worked_out(debt)) }
    account.balance(Limit(worked_out(limit)))
  } catch mistake {
    return mistake.message()
  }

  "{balance.cash}, owes {balance.still_owed}"
}

test cash_and_debt {
  100, "30 F", "100%"                 => "70, owes 0"
  100, "130 F", "100%"                => "0, owes 30"
  100, "50 F", "50%"                  => "50, owes 0"
  100, "51 F", "50%"                  => "50, owes 1"
  103, "90 F", "25%"                  => "78, owes 65"
  100, "90 F", "12.5%"                => "88, owes 78"
  100, "30 F", "0%"                   => "100, owes 30"
  0, "30 F", "100%"                   => "0, owes 30"
  -100, "30 F", "0%"                  => "0, owes 130"
  -1, "99999999999999999999 F", "50%" => "0, owes 100000000000000000000"
  100, "30 F", "100.01%"              => `"repayment limit" has to be from 0% to 100%`
  100, "30 F", "-0.01%"               => `"repayment limit" has to be from 0% to 100%`
  100, "30 F", "0.5"                  => `"repayment limit" has to be from 0% to 100%`
  100, "30 F", "50 F"                 => `"repayment limit" has to be from 0% to 100%`
}
