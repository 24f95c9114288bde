import server/scenarios
import ./fraction { Fraction }
import ./whole_note { expect_run }

// Works out a formula in which every name stands for 7.
fn answer(text: Str) -> Text {
  seven = Amount { number: Fraction.whole(7), kind: :measure(Units {}) }
  {
    formula = read_formula(token.tokenize(text))
    formula.work_out(Map.of(formula.names(), name => (name.key, seven))).written()
  } catch mistake {
    mistake.message()
  }
}

test answer {
  "2 + 3 * 4 - 6 / 3"                    => "12"
  "10 - 3 - 2"                           => "5"
  "100 / 10 / 5"                         => "2"
  "-(2 + 3) × -2"                        => "10"
  "2 plus 3 times 4 minus 6 divided by 3 multiplied by 2" => "10"
  "1 / 3 * 3"                            => "1"
  "round(12.5 kg x 333 F/kg)"            => "4 163 francs"
  "40 liters times 990 francs per liter" => "39 600 francs"
  "12 crates of sardinella at 9 000 F CFA per crate" => "108 000 francs"
  "12 crates * 400 F/kg * 25 kg/crate"   => "120 000 francs"
  "forty liters times the pump price"    => "280 liters"
  "two crates of twenty kg"              => `incompatible units: this comes out in "kg × crates"`
  "five six"                             => `expected an operator such as + or × before "six"`
  "5 000 F / 100 F/kg"                   => "50 kg"
  "10% of 250 kg + 2 percent of 50 kg"   => "26 kg"
  "700 F / crate"                        => "700 francs per crate"
  "700 F / crates"                       => "100 francs"
  "700 F / crate weight"                 => "100 francs"
  "round + the price per liter at Kayar + sale 2" => "21"
  "3 kg + 4 L"                           => "incompatible units: kg and liters"
  "2 crates + 25 kg"                     => "incompatible units: crates and kg"
  "500 F - 20"                           => "incompatible units: francs and a plain number"
  "40 L * 990 F"                         => `incompatible units: this comes out in "francs × liters"`
  "5 F / (2 - 2)"                        => "division by zero"
  "2 +"                                  => "expected a number or a name at the end"
  "(2 + 3"                               => "expected a closing ) at the end"
  "40 gallons"                           => `expected an operator such as + or × before "gallons"`
  "500 F of ice less discount"           => `expected an operator such as + or × before "less"`
  "2 + }"                                => "expected a number or a name before a brace"
  "2 + \u{1b}"                           => "expected a number or a name before an invisible character"
}

test "deep brackets are refused, and a long sum isn't" {
  expect answer("(".repeat(5000) + "1") == "too many brackets inside each other"
  expect answer("1" + " + 1".repeat(4999)) == "5 000"
}

fn name_key(text: Str) -> Text? { read_name(token.tokenize(text)).map(name => name.key) }

test name_key {
  "The  Pump price" => "pump price"
  "the"             => "the"
  "sale 2"          => "sale 2"
  "two sales"       => none
  "2 sales"         => none
  "fuel plus ice"   => none
  ""                => none
}

test "a fraction before a percent sign, a scale or a unit is refused" with scenarios {
  expect_run(
    `
      sales = 400 000 F
      dues = 1/2% of sales => {error: can't read 1/2: write a number like 1 500 000 or 12.5}
      proceeds = sales - dues => {error: depends on line 2: can't read 1/2: write a number like 1 500 000 or 12.5}
      loan = 3/4 million => {error: can't read 3/4: write a number like 1 500 000 or 12.5}
      bait = 9 000 F × 1/2 crate => {error: can't read 1/2: write a number like 1 500 000 or 12.5}
      half = 1/2 of sales => {200 000 francs}
      box price = 108 000 F/12 crates => {9 000 francs per crate}
      fee = 0.5% of sales => {2 000 francs}
      `,
    exit_code: 1,
  )
}
