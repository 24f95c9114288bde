// Doubts about prices, and then about shares and pay. Those about the limit and the coin are in
// doubt_limit_and_coin.tests, and doubt_harm.tests checks that no old price is used unawares.
import server/scenarios
import ./helpers { expect_filled, last_answer }
import ./price_files { agreed, faulty_prices, standing_pay, with_crew_pay, with_limit }
import ./sheet
import ./whole_note { expect_run }

const mbour_prices = `
  pump price = 990 F/L
  ice price = 1 500 F per crate
  Mbour tank = 60 L × Mbour pump price
  `

// The line of `text` that puts the pump price in doubt.
fn doubting_line(text: Str) -> Int? {
  answer = last_answer("{text}\npump price =>", mbour_prices)
  rest = try answer.strip_prefix("error: line ")
  rest.cut(' ').0.to_int() else panic("a doubt names its line")
}

test doubting_line {
  "Calm.\r\nThe PUMP  PRICE today EQUALS 5."                 => 2
  "pump price (Kayar) = 5\npump price today = 5"             => 1
  "a) pump price = 5"                                        => 1
  "At 5:30 pump price = 5"                                   => 1
  "Today the pump price ="                                   => 1

  // Only whole words count, and only in the place of a name.
  "pump prices = 5\nfuel-pump price = 5\npump, price = 5"    => none
  "On the pump price: fuel = 5\nAsk the pump price. Oil = 5" => none
  "fuel # pump price = 5\n# Kayar => pump price = 5"         => none

  // A later sign's name runs back to a colon, a full stop or the sign before it.
  "fuel = 5, and the pump price = 6"                         => 1
  "a = b = c equals the pump price (Kayar) = 6"              => 1
  "a = 2 × Mbour pump price => paid, so b = 0"               => 1
  "a = pump = price = 6\na = 5, b = pump price"              => none
  "a = the pump price: b = 6\na = the pump price. b = 6"     => none
  "a = 5 => ok # pump price = 6"                             => none
  "a = 2 × pump price => ok. Today: pump price = 6"          => none
  "a = 5. Today: pump price = pump price + 1 F/L"            => 1

  // An arrow isn't an equals sign, and an old answer isn't the clerk's text.
  "The pump price rose => we rowed"                          => none
  "Kayar => Dakar: pump price = 5"                           => 1
  "The pump price rose. => crew = 5"                         => none
  "pump => price = 5"                                        => none
  `2 + 2 => {pump price equals}`                             => none

  // The line's own calculation uses the name.
  "new pump price = pump price + 1 F/L"                      => none
  "pump price (Kayar) = pump price + 1 F/L. => or so"        => none
  "40 L × pump price => paid, so the debt = 0"               => none
  "two - Pump  price => = 100 F/L"                           => none
  "pump price and ice price = ice price"                     => 1
  "new pump price = 5 F/L # not the pump price"              => 1
  "new pump price = 5 F/L => pump price"                     => 1
  "new pump price = 5 F/L, and not the pump price"           => 1
  "Kayar - pump price => today = 5"                          => 1

  // A division only excuses the signs after it.
  "pump price (Kayar) = 5. Divide pump price by a =>"        => 1
  "(wind) = 0, pump price = 5: divide pump price by a => ok" => 1
  "Calm.\nKayar => Dakar: pump price = 5. Divide pump price by a =>" => 2
  "(wind) = 0\ndivide pump price by a => paid, balance = 0"  => none
  "(wind) = 0. Divide pump price by a => paid, balance = 0"  => none
  "pump price (Kayar) = 2 × pump price => ok. Divide 9 F by a =>" => none

  // Another line uses the longer name.
  "new pump price × 2 => paid\nnew pump price = 5"           => none
  "Mbour pump price = 5 F/L"                                 => none
  "new pump price = new pump price + new pump price"         => 1
  "new pump price = 5\nnew pump price - Dakar => by truck"   => 1
  "new pump price = 5\n# new pump price =>"                  => 1
  "Mbour pump price = 5 F/L => and pump price = 6"           => 1
  "Kayar => Dakar: new pump price = 5\nnew pump price =>"    => 1
}

test "a price that the note may be setting is refused" with scenarios {
  expect_run(
    `
      Today the pump price equals 1 050 francs per liter.
      Fuel equals forty liters times the pump price => {error: line 1 may be setting "pump price": put just that name before its equals sign}
      ice = 6 crates at ice price => {9 000 francs}
      Divide 200 000 F - fuel - ice by the agreed shares => {error: depends on line 2: line 1 may be setting "pump price": put just that name before its equals sign}
      `,
    exit_code: 1,
  )
}

test "a doubt names its first line, and reaches through the price file's formulas" with scenarios {
  expect_run(
    `
      ice = 6 crates at ice price => {error: line 3 may be setting "ice price": put just that name before its equals sign}
      fuel = full tank => {error: depends on line 3 of the price file: line 4 may be setting "pump price": put just that name before its equals sign}
      ice price today = 2 000 F per crate
      pump price (Kayar) = 1 050 F/L
      pump price (Mbour) = 1 020 F/L
      `,
    exit_code: 1,
  )
}

test "a doubt changes nothing if the note defines the name, or nothing uses it" with scenarios {
  expect_run(`
    Yesterday the pump price = 1 000 F/L
    Today: pump price = 1 050 F/L
    Today the ice price = 2 000 F per crate
    fuel = 40 L × pump price => {42 000 francs}
    `)
}

test "a line that plainly means something else raises no doubt" with scenarios {
  expect_run(`
    Mbour pump price = 1 050 F/L
    # last year the pump price = 900 F/L
    Awa says the pump price was 1 100 in Dakar.
    rice price = 400 F/kg
    fuel = 40 L × pump price + 10 L × Mbour pump price => {50 100 francs}
    total ice price = 6 crates × ice price => {9 000 francs}
    `)
}

test "a price that's set later on a line is refused" with scenarios {
  expect_run(
    `
      Crew = 8. Today: pump price = 1 100 F/L
      fuel = 40 L × pump price => {error: line 1 may be setting "pump price": put that on a line of its own}
      ice = 6 crates at ice price => {9 000 francs}
      divide 200 000 F - fuel - ice by agreed shares => {error: depends on line 2: line 1 may be setting "pump price": put that on a line of its own}
      `,
    exit_code: 1,
  )
}

test "a later sign raises a doubt after a marker, and on a line that's used" with scenarios {
  expect_run(
    `
      bait = 4 000 F => {4 000 francs} paid by Awa, and the ice price equals 2 000 F per crate
      Wind = none, pump price = 1 100 F/L
      ice = 6 crates at ice price => {error: line 1 may be setting "ice price": put that on a line of its own}
      fuel = full tank => {error: depends on line 3 of the price file: line 2 may be setting "pump price": put that on a line of its own}
      total = bait + 1 000 F => {5 000 francs}
      `,
    exit_code: 1,
  )
}

test "a later sign that plainly means something else raises no doubt" with scenarios {
  expect_run(`
    fuel = 40 L × pump price => {39 600 francs} paid, balance = 0
    bait = 4 000 F  # last year the ice price = 900 F per crate
    Wind = none. The ice price was fair. Sea = calm
    ice = 6 crates at ice price => {9 000 francs}
    `)
}

test "a division doesn't excuse a price that its label sets" with scenarios {
  expect_run(
    `
      pump price (Kayar) = 1 100 F/L. Divide 200 000 F - 40 L × pump price by agreed shares => {error: line 1 may be setting "pump price": put just that name before its equals sign}
      The crew owes 2 crates at ice price => {3 000 francs}
      settle up => {error: depends on line 1: line 1 may be setting "pump price": put just that name before its equals sign}
      `,
    exit_code: 1,
    prices: with_limit,
  )
}

test "a doubt is reported without a marker, and before a line's other mistakes" {
  text = `
    new pump price = 1 050 F/L
    fuel = 40 L × pump price
    bait + pump price =>
    pump price - Dakar => by truck
    `
  message = `error: line 1 may be setting "pump price": put just that name before its equals sign`
  expect sheet.fill(text, faulty_prices).problems
    == [sheet.Problem { line: 2, message }, sheet.Problem { line: 3, message }]
}

test "a doubt's advice is for the first sign that raises it" {
  expect_filled(
    `
      new pump price = 5 F/L. Today: pump price = 6 F/L. Today: ice price = 7 F/kg
      new ice price = 8 F/kg
      pump price => {error: line 1 may be setting "pump price": put just that name before its equals sign}
      ice price => {error: line 1 may be setting "ice price": put that on a line of its own}
      `,
    faulty_prices,
  )
}

test "nobody is paid by shares that are in doubt" {
  expect_filled(
    `
      New agreed shares = 1 for crew, 1 for boat
      divide 100 F by agreed shares => {error: line 1 may be setting "agreed shares": put just that name before its equals sign}
      crew pay / 4 => {error: depends on line 2: line 1 may be setting "agreed shares": put just that name before its equals sign} each
      `,
    agreed,
  )
}

test "pay from the note's own division is never in doubt" {
  expect_filled(
    `
      Last week's crew pay = 50 F
      divide 100 F by agreed shares => {100 francs: 60 for crew, 25 for boat, 15 for engine}
      crew pay => {60 francs}
      `,
    agreed + "\ncrew pay = 500 F",
  )
}

test "the price file's pay doesn't stand in for a division that has gone wrong" {
  expect_filled(
    `
      divide 100 F by agred shares => {error: "agred shares" isn't defined}
      crew pay => {error: line 1 may be setting "crew pay": "agred shares" isn't defined}
      repay => {7 francs}
      `,
    standing_pay,
  )
  expect_filled(
    `
      crew pay / 2 => {error: line 2 may be setting "crew pay": expected a closing ) at the end} each
      divide (100 F by agreed shares => {error: expected a closing ) at the end}
      `,
    standing_pay,
  )
  expect_filled(
    `
      New agreed shares = 3 for crew, 1 for cook
      divide 100 F by agreed shares => {error: line 1 may be setting "agreed shares": put just that name before its equals sign}
      cook pay => {error: line 2 may be setting "cook pay": line 1 may be setting "agreed shares": put just that name before its equals sign}
      `,
    standing_pay,
  )
}

test "a division's mistake still shows if its amount uses a pay that it puts in doubt" {
  expect_filled(
    `
      proceeds = 150 F - cook pay
      divide proceeds by repay => {error: depends on line 1: line 2 may be setting "cook pay": "repay" isn't a list of shares, like: 3 for crew, 1 for boat}
      `,
    standing_pay,
  )
}

test "a division whose parties are known leaves the price file's other pay in use" {
  expect_filled(
    `
      divide 100 kg by agreed shares => {error: only francs can be divided, and not kg}
      crew pay => {error: depends on line 1: only francs can be divided, and not kg}
      cook pay => {50 francs}
      `,
    standing_pay,
  )
}

test "a broken division may follow a label, and no other calculation may" with scenarios {
  expect_run(
    `
      proceeds = 100 000 F
      Today: divide proceeds by agred shares => {error: "agred shares" isn't defined} paid
      each = crew pay / 5 => {error: line 2 may be setting "crew pay": "agred shares" isn't defined}
      100 000 F : 5 => {error: expected an operator such as + or × before ":"}
      `,
    exit_code: 1,
    prices: with_crew_pay,
  )
}
