import server/scenarios
import ./helpers { answers }
import ./price_files { with_limit }
import ./settle_up { settled }
import ./whole_note { expect_run }

test "a division of two parties' pay is refused" with scenarios {
  expect_run(
    `
      divide 100 000 F by agreed shares => {100 000 francs: 60 000 for crew, 25 000 for boat, 15 000 for engine}
      owners = boat pay + engine pay
      divide owners equally among Awa and Moussa => {40 000 francs: 20 000 for Awa, 20 000 for Moussa}
      settle up => {error: line 3 divides the pay of two parties: divide each on its own line}
      `,
    exit_code: 1,
    prices: with_limit,
  )
}

test "two parties' pay is refused ahead of a pay that's subtracted" with scenarios {
  expect_run(
    `
      Divide 100 000 F by agreed shares => {100 000 francs: 60 000 for crew, 25 000 for boat, 15 000 for engine}
      Divide crew pay + boat pay - engine pay equally among Ibou and Awa => {70 000 francs: 35 000 for Ibou, 35 000 for Awa}
      Settle up => {error: line 2 divides the pay of two parties: divide each on its own line}
      `,
    exit_code: 1,
  )
}

test "dividing more than a pay is refused" with scenarios {
  expect_run(
    `
      divide 100 000 F by agreed shares => {100 000 francs: 60 000 for crew, 25 000 for boat, 15 000 for engine}
      divide 10% of crew pay equally among Moussa => {6 000 francs: 6 000 for Moussa}
      divide crew pay equally among Ibou and Cheikh => {60 000 francs: 30 000 for Ibou, 30 000 for Cheikh}
      settle up => {error: more than "crew pay" is divided}
      `,
    exit_code: 1,
    prices: with_limit,
  )
}

test "a division that only subtracts a pay is refused" with scenarios {
  expect_run(
    `
      proceeds = 100 000 F
      Divide 60% of proceeds equally among boat => {60 000 francs: 60 000 for boat}
      Divide proceeds - boat pay equally among Ibou and Awa => {40 000 francs: 20 000 for Ibou, 20 000 for Awa}
      Settle up => {error: line 3 subtracts a pay: write its amount without that pay}
      `,
    exit_code: 1,
  )
}

test "a subtracted pay is found through definitions, even if it's exceeded" with scenarios {
  expect_run(
    `
      proceeds = 100 000 F
      Divide 25% of proceeds equally among boat => {25 000 francs: 25 000 for boat}
      costs = 5 000 F + boat pay
      rest = proceeds minus costs => {70 000 francs}
      Divide round(rest) equally among Ibou and Awa => {70 000 francs: 35 000 for Ibou, 35 000 for Awa}
      Settle up => {error: line 5 subtracts a pay: write its amount without that pay}
      `,
    exit_code: 1,
  )
}

test "each settlement refuses a total of two pays that's subtracted" with scenarios {
  expect_run(
    `
      Settle up => {error: line 4 subtracts a pay: write its amount without that pay}
      Divide 100 000 F by agreed shares => {100 000 francs: 60 000 for crew, 25 000 for boat, 15 000 for engine}
      owners = boat pay + engine pay
      Divide crew pay - owners equally among Ibou and Awa => {20 000 francs: 10 000 for Ibou, 10 000 for Awa}
      Settle up => {error: line 4 subtracts a pay: write its amount without that pay}
      `,
    exit_code: 1,
  )
}

test "the rest is divided by name, and the price file's old coin raises no doubt" with scenarios {
  expect_run(
    `
      proceeds = 100 000 F
      boat part = 40% of proceeds
      Divide boat part equally among boat => {40 000 francs: 40 000 for boat}
      Divide proceeds - boat part equally among crew => {60 000 francs: 60 000 for crew}
      dues = 2% of crew pay
      Divide crew pay - dues equally among Ibou and Awa => {58 800 francs: 29 400 for Ibou, 29 400 for Awa}
      Settle up => {100 000 francs in cash: 40 000 for boat, 1 200 for crew, 29 400 for Ibou, 29 400 for Awa}
      `,
    prices: `
      pump price = 990 F/L
      agreed shares = 60% for crew, 25% for boat and 15% for engine
      # last year the repayment limit = 25%
      old smallest coin = 5 F
      spare change = old smallest coin × 2
      `,
  )
}

const subtracts_pay = "error: line 3 subtracts a pay: write its amount without that pay"

test settled {
  // Whose pay a division comes out of.
  "divide rest equally among Awa =>", "rest = crew pay - 10% of crew pay"    => "100 francs in cash: 6 for crew, 40 for boat, 54 for Awa"
  "divide cook pay equally among Awa =>", "divide crew pay equally among cook, Ibou =>" => "100 francs in cash: 30 for crew, 40 for boat, 30 for Awa"
  "divide cook pay equally among Awa =>", "divide 7 F equally among cook =>" => "107 francs in cash: 60 for crew, 40 for boat, 7 for Awa"
  "divide cook pay equally among Awa =>\ncook pay = 7 F", ""                 => "107 francs in cash: 60 for crew, 40 for boat, 7 for Awa"
  "divide 7 F by crew pay / boat pay for Awa =>", ""                         => "107 francs in cash: 60 for crew, 40 for boat, 7 for Awa"
  "divide crew pay by 1 for sea pay =>\ndivide sea pay pay by 1 for Awa =>", "" => "100 francs in cash: 40 for boat, 60 for Awa"

  // A pay that's only subtracted is refused, unless two others are divided.
  "divide crew pay - boat pay equally among Awa =>", ""                      => subtracts_pay
  "divide 200 F - crew pay - boat pay equally among Awa =>", ""              => subtracts_pay
  "divide 9 F - (50 F - boat pay) equally among Awa =>", ""                  => subtracts_pay
  "divide crew pay + boat pay - crew pay equally among Awa =>", ""           => "error: line 3 divides the pay of two parties: divide each on its own line"
  "divide 9 F - cook pay equally among Awa =>", "cook pay = 7 F"             => "102 francs in cash: 60 for crew, 40 for boat, 2 for Awa"
  "crew owes 45 F - boat pay =>", ""                                         => "95 francs in cash: 55 for crew (earned 60, still owes 0), 40 for boat"
}

// A division never costs a party money that it only subtracts, however its amount is put together.
// Each of these is put around the amount so far, which stands for its _.
table Layer      | typed: Str                 | has_minus: Bool {
  plus           | "(_) + 8 F"                | false
  added          | "8 F - 4 F plus (_)"       | false
  less           | "(_) - 4 F"                | false
  negative_added | "-4 F + (_)"               | false
  part           | "50% of (_)"               | false
  part_left      | "(_) × (100% - 50%)"       | false
  halved         | "(_) / 2"                  | false
  rounded        | "round(_)"                 | false
  subtracted     | "900 F - (_)"              | true
  in_words       | "900 F minus (_) plus 4 F" | true
  part_taken     | "900 F – 50% of (_)"       | true
  negated        | "−(_) + 900 F"             | true
  negative_part  | "-50% of (_) + 900 F"      | true
  negative_times | "900 F + (_) × -1"         | true
  negative_rate  | "(-1 / 2) × (_) + 900 F"   | true
}

// Where a layer is written: inside the next one, or under a name of its own.
type Home = brackets | note | price_file | price_file_division

type Layers = List<(Layer, Home)> where it.size <= 4

// The answers of a division of the layers around `boat pay`, and of the settlement.
fn answers_around(layers: Layers) -> (Text, Text) {
  var amount = "boat pay", definitions = "", prices = ""
  for at, (layer, home) in layers {
    amount = layer.typed.replace("_", amount)
    name = "step {at} pay"
    match home {
      :brackets => continue
      :note => definitions.add("{name} = {amount}\n")
      :price_file => prices.add("{name} = {amount}\n")
      :price_file_division => prices.add("divide round({amount}) equally among step {at} =>\n")
    }

    amount = name
  }

  text = """
    divide round(({amount}) / 100) equally among Awa =>
    settle up =>
    divide 640 F equally among boat =>
    {definitions}
    """
  found = answers(text, prices)
  (found[0], found[1])
}

test "a pay that's under any minus is never divided, and any other pay is" (layers: Layers) {
  (division, settlement) = answers_around(layers)
  expect division.ends_with(" for Awa")
  if layers.any(((layer, _)) => layer.has_minus) {
    expect settlement == "error: line 1 subtracts a pay: write its amount without that pay"
  } else {
    francs = division.cut(' ').0.to_int() else panic("it begins with its total")
    expect settlement.contains(" {640 - francs} for boat")
  }
}
