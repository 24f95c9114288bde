import ./helpers { worked_out }

fn ibou(earned: Int, debt: Str) -> Account {
  party = Name { text: "Ibou", key: "ibou" }
  Account { party, earned: Integer.from_int(earned), debts: as_debt(worked_out(debt)) }
}

fn cash_and_debt(earned: Int, debt: Str, limit: Str) -> Text {
  balance = ibou(earned, debt).balance(Limit(worked_out(limit))) catch mistake {
    return mistake.message()
  }

  "{balance.cash}, owes {balance.still_owed}"
}

test cash_and_debt {
  100, "30 F", "100%"                 => "70, owes 0"
  100, "130 F", "100%"                => "0, owes 30"
  100, "50 F", "50%"                  => "50, owes 0"
  100, "51 F", "50%"                  => "50, owes 1"
  103, "90 F", "25%"                  => "78, owes 65"
  100, "90 F", "12.5%"                => "88, owes 78"
  100, "30 F", "0%"                   => "100, owes 30"
  0, "30 F", "100%"                   => "0, owes 30"
  -100, "30 F", "0%"                  => "0, owes 130"
  -1, "99999999999999999999 F", "50%" => "0, owes 100000000000000000000"
  100, "30 F", "100.01%"              => `"repayment limit" has to be from 0% to 100%`
  100, "30 F", "-0.01%"               => `"repayment limit" has to be from 0% to 100%`
  100, "30 F", "0.5"                  => `"repayment limit" has to be from 0% to 100%`
  100, "30 F", "50 F"                 => `"repayment limit" has to be from 0% to 100%`
}

fn paid_in_coins(earned: Int, debt: Str, limit: Str, coin: Str) -> Text {
  paid = ibou(earned, debt)
      .payment(Limit(worked_out(limit)), Coin(worked_out(coin))) catch mistake {
    return mistake.message()
  }

  "{paid.cash}, owes {paid.still_owed}, due {paid.due}"
}

const bad_coin = `"smallest coin" has to be whole francs, and above 0`

test paid_in_coins {
  39_091, "0 F", "100%", "25 F"                => "39100, owes 9, due 0"
  505, "0 F", "100%", "50 F / 2"               => "500, owes 0, due 5"
  505, "0 F", "100%", "1 F"                    => "505, owes 0, due 0"
  250, "0 F", "100%", "100 F"                  => "300, owes 50, due 0"
  249, "0 F", "100%", "100 F"                  => "200, owes 0, due 49"
  -13, "30 F", "50%", "25 F"                   => "0, owes 43, due 0"
  13, "30 F", "100%", "25 F"                   => "0, owes 17, due 0"
  505, "0 F", "100%", "99999999999999999999 F" => "0, owes 0, due 505"

  // The nearest coin gives way to the limit, but only if a debt remains.
  140, "90 F", "50%", "25 F"                   => "75, owes 25, due 0"
  100, "90 F", "50%", "25 F"                   => "50, owes 40, due 0"
  110, "90 F", "50%", "25 F"                   => "75, owes 55, due 0"
  110, "56 F", "50%", "25 F"                   => "75, owes 21, due 0"
  110, "55 F", "50%", "25 F"                   => "50, owes 0, due 5"
  110, "0 F", "0%", "25 F"                     => "100, owes 0, due 10"

  100, "0 F", "100%", "0 F"                    => bad_coin
  100, "0 F", "100%", "-25 F"                  => bad_coin
  100, "0 F", "100%", "2.5 F"                  => bad_coin
  100, "0 F", "100%", "25"                     => bad_coin
  100, "0 F", "100%", "25%"                    => bad_coin
  100, "0 F", "100%", "25 F/kg"                => bad_coin
}
