import server/scenarios
import ./price_files { with_coin, with_limit }
import ./settle_up { settled, untouched }
import ./whole_note { expect_run }

test "cash is paid in coins, and pay names aren't rounded" with scenarios {
  expect_run(
    `
      The Mame Coumba came home at dusk.
      Divide 245 900 F by agreed shares => {245 900 francs: 147 540 for crew, 61 475 for boat, 36 885 for engine}
      Divide crew pay by 2 for Moussa, 1 for Ibou and 1 for Cheikh => {147 540 francs: 73 770 for Moussa, 36 885 for Ibou, 36 885 for Cheikh}
      Ibou owes 25 000 F => {25 000 francs}
      Cheikh owes 5 L × pump price => {4 950 francs}
      Settle up => {222 500 francs in cash: 61 475 for boat, 36 875 for engine (earned 36 885, is due 10), 73 775 for Moussa (earned 73 770, still owes 5), 18 450 for Ibou (earned 36 885, still owes 6 565), 31 925 for Cheikh (earned 36 885, is due 10)}
      Moussa pay => {73 770 francs}
      `,
    prices: with_limit + "\nsmallest coin = 25 F",
  )
}

test "half a coin goes up, and the note's coin comes first" with scenarios {
  expect_run(
    `
      smallest coin = 100 F
      divide 20 099 F equally among Awa and Ibou => {20 099 francs: 10 050 for Awa, 10 049 for Ibou}
      divide 49 F equally among Pape => {49 francs: 49 for Pape}
      divide 1 000 F - 2 234 F equally among Lamine => {-1 234 francs: -1 234 for Lamine}
      divide 3 017 F equally among Modou => {3 017 francs: 3 017 for Modou}
      Modou owes 5 000 F => {5 000 francs}
      settle up => {20 100 francs in cash: 10 100 for Awa (earned 10 050, still owes 50), 10 000 for Ibou (earned 10 049, is due 49), 0 for Pape (earned 49, is due 49), 0 for Lamine (earned -1 234, still owes 1 234), 0 for Modou (earned 3 017, still owes 1 983)}
      `,
    prices: with_coin,
  )
}

test "rounding keeps back no more than the limit" with scenarios {
  expect_run(
    `
      divide 73 804 F equally among Ibou and Cheikh => {73 804 francs: 36 902 for Ibou, 36 902 for Cheikh}
      Ibou owes 25 000 F => {25 000 francs}
      Cheikh owes 18 451 F => {18 451 francs}
      settle up => {36 925 francs in cash: 18 475 for Ibou (earned 36 902, still owes 6 573), 18 450 for Cheikh (earned 36 902, is due 1)}
      `,
    prices: with_limit + "\nsmallest coin = 25 F",
  )
}

test "a coin that isn't francs is refused" with scenarios {
  expect_run(
    `
      smallest coin = 25 => {25}
      divide 20 003 F equally among Awa and Ibou => {20 003 francs: 10 002 for Awa, 10 001 for Ibou}
      settle up => {error: "smallest coin" has to be whole francs, and above 0}
      `,
    exit_code: 1,
  )
}

test settled {
  // The limit is needed even if nobody owes anything.
  "repayment limit = half", ""                                       => `error: depends on line 3: "half" isn't defined`
  "repayment limit = 1%\nrepayment limit = 1%", ""                   => `error: "repayment limit" is defined twice, on line 3 and line 4`
  "repayment limit = 1 for a, 1 for b", ""                           => `error: "repayment limit" has to be from 0% to 100%`
  "repayment limit = 10%\ncrew owes repayment =>", "repayment = 9 F" => "94 francs in cash: 54 for crew (earned 60, still owes 3), 40 for boat"

  // The coin is found as the limit is.
  "The Smallest Coin = 20 F", "smallest coin = 1 kg"                 => untouched
  "smallest coin = coin", "coin = 25 F"                              => "100 francs in cash: 50 for crew (earned 60, is due 10), 50 for boat (earned 40, still owes 10)"
  "smallest coin = 20 F\ncrew owes coin =>", "coin = 0 F"            => untouched
  "", "smallest coin = boat pay"                                     => "120 francs in cash: 80 for crew (earned 60, still owes 20), 40 for boat"
  "", "smallest coin = 5 F + 1 kg"                                   => "error: depends on line 1 of the price file: incompatible units: francs and kg"
  "smallest coin = smallest coin", ""                                => `error: depends on line 3: circular definition: "smallest coin" needs itself`
  "smallest coin = 5 F\nsmallest coin = 5 F", ""                     => `error: "smallest coin" is defined twice, on line 3 and line 4`
  "smallest coin = 1 for a, 1 for b", ""                             => `error: "smallest coin" has to be whole francs, and above 0`
}
