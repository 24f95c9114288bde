import server/scenarios
import ./price_files { usual_prices, with_coin, with_limit }
import ./settle_up { settled, untouched }
import ./whole_note { expect_run }

test "an owes that isn't a debt's is refused" with scenarios {
  expect_run(
    `
      divide 10 000 F equally among Ndèye and Ibou => {10 000 francs: 5 000 for Ndèye, 5 000 for Ibou}
      Ibou still owes 2 000 F from Tabaski.
      settle up => {error: line 2 may be a debt: give it a line and a marker of its own}
      `,
    exit_code: 1,
    prices: with_limit,
  )
}

test "a divide that begins no division is refused" with scenarios {
  expect_run(
    `
      divide 100 000 F by agreed shares => {100 000 francs: 60 000 for crew, 25 000 for boat, 15 000 for engine}
      Then divide crew pay equally among Ibou and Awa => paid
      settle up => {error: line 2 may be a division: give it a line and a marker of its own}
      `,
    exit_code: 1,
    prices: with_coin,
  )
}

test "a divide in a remark or in the price file isn't refused" with scenarios {
  expect_run(
    `
      We divided the small fish on the beach. # divide the thiof tomorrow
      divide 20 003 F equally among Awa and Ibou => {20 003 francs: 10 002 for Awa, 10 001 for Ibou}
      settle up => {20 003 francs in cash: 10 002 for Awa, 10 001 for Ibou}
      `,
    prices: usual_prices + "\ndivide 500 F equally among Pape",
  )
}

const stray_divide = "error: line 3 may be a division: give it a line and a marker of its own"

test settled {
  // Any other "owes" in the clerk's own words.
  "crew OWES 5 F", ""                                        => "error: line 3 may be a debt: give it a line and a marker of its own"
  "crew o\u{ad}wes = 5 F", ""                                => "error: line 3 may be a debt: give it a line and a marker of its own"
  "crew owes 5 F => and boat owes 6 F", ""                   => "error: line 3 may be a debt: give it a line and a marker of its own"
  "crew owes 5 F. Boat owes 6 F =>", ""                      => "error: line 3 may be a debt: give it a line and a marker of its own"
  "crew owes - 5 F =>", "crew owes = 9 F"                    => "error: line 3 may be a debt: give it a line and a marker of its own"
  "\{crew owes 5 F}", "\n\ncrew owes 5 F =>"                 => "error: line 3 may be a debt: give it a line and a marker of its own"
  "Howes owed 5 F # crew owes 5 F\n2 => \{crew owes}", "crew owes 5 F" => untouched

  // Any "divide" in the clerk's own words that begins no division.
  "divide 9 F equally among Awa", ""                         => stray_divide
  "We DI\u{ad}VIDE the rest on Monday.", ""                  => stray_divide
  "Then divide 9 F equally among Awa =>", ""                 => stray_divide
  "divide 9 F equally among Awa => then divide 5 F equally among Ibou", "" => stray_divide
  "We divide the catch. Divide 9 F equally among Awa =>", "" => stray_divide
  "crew owes 5 F => for rice. Divide 9 F equally among Awa => paid", "" => stray_divide
  "Kayar - Dakar => by truck. Divide 9 F equally among Awa => paid", "" => stray_divide
  "sum to divide = 9 F", ""                                  => stray_divide
  "\{divide 9 F}\ncrew owes 5 F", "\n\ndivide 9 F equally among Awa =>" => stray_divide
  "She divides, we divided # divide 9 F\n2 => \{divide}", "divide 9 F" => untouched
}
