import ./shares { Agreement, Share }
import ./units { Units }

fn named(text: Str) -> Name { Name { text, key: text.lower_ascii() } }

// `parties` has spaces between them.
fn equally(francs: Int, parties: Str, take payer: Text? = none) -> Division {
  size = Amount { number: Fraction.whole(1), kind: :measure(Units {}) }
  agreement = Agreement(parties.words().map(party => Share { party: named(party), size }))
  payout = agreement.divide(Amount { number: Fraction.whole(francs), kind: francs_kind })
  Division { payout, payer }
}

fn owes(debtor: Str, francs: u64) -> Debt {
  Debt { line: 4, debtor: named(debtor), francs: Nat.from_u64(francs) }
}

fn settled(divisions: [Division], debts: [Debt] = []) -> Text {
  Settlement(divisions, debts, Limit.full(), Coin.one_franc()).written() catch mistake {
    mistake.message()
  }
}

test "shares and debts add up, in the order and spelling that come first" {
  expect settled(
    [equally(20, "Ibou Awa"), equally(6, "Pape IBOU")],
    [owes("ibou", 9), owes("ibou", 5)],
  ) == "13 francs in cash: 0 for Ibou (earned 13, still owes 1), 10 for Awa, 3 for Pape"
}

test "a party with no earnings and no debt is left out" {
  expect settled([]) == "0 francs in cash"
  expect settled([equally(0, "Ibou")], [owes("Ibou", 0)]) == "0 francs in cash"
  expect settled([equally(1, "Ibou Awa")]) == "1 franc in cash: 1 for Ibou"
}

test "a debtor needs a share, even for a debt of 0" {
  expect settled([equally(9, "Ibou")], [owes("Ibu", 0)])
    == `line 4 has a debt for "Ibu", who has no share`
}

fn crew_divides(pay: Int, amounts: [Int]) -> Text {
  settled(amounts.map(francs => equally(francs, "Awa", "crew")) + [equally(pay, "Crew")])
}

test crew_divides {
  10, [4, 6]   => "10 francs in cash: 10 for Awa"
  10, [4]      => "10 francs in cash: 4 for Awa, 6 for Crew"
  10, [4, 7]   => `more than "Crew pay" is divided`
  10, [11, -1] => "10 francs in cash: 10 for Awa"
  -10, [-10]   => "0 francs in cash: 0 for Awa (earned -10, still owes 10)"
  -10, [-12]   => "2 francs in cash: 0 for Awa (earned -12, still owes 12), 2 for Crew"
  -10, [0]     => "0 francs in cash: 0 for Crew (earned -10, still owes 10)"
  -10, [1]     => `more than "Crew pay" is divided`
}

test "totals may be longer than any one share" {
  most = equally(Int.max_value(), "Awa")
  expect settled([most, most, most])
    == "27 670 116 110 564 327 421 francs in cash: 27 670 116 110 564 327 421 for Awa"
}
