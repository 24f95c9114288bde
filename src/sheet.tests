// How errors spread through a whole note and are reported, and the example.
import server/scenarios
import ./helpers { answers, expect_filled }
import ./whole_note { expect_run }

test "incompatible units show on the line, and on all that depend on it" {
  expect_filled(`
    catch = 3 crates + 20 kg => {error: incompatible units: crates and kg}
    sales = catch * 400 F/kg => {error: depends on line 1: incompatible units: crates and kg}
    0 * sales => {error: depends on line 1: incompatible units: crates and kg}
    ice = 2 * 500 F => {1 000 francs}
    `)
}

test "a circular definition shows on its lines, and on all that depend on it" {
  expect_filled(`
    tax = 5% of profit => {error: circular definition: "profit" needs itself}
    profit = 9 000 F - tax => {error: circular definition: "tax" needs itself}
    profit / 2 => {error: depends on line 2: circular definition: "tax" needs itself}
    ice = ice + 1 => {error: circular definition: "ice" needs itself}
    `)
}

test "no old answer outlives a circle, a clash of units or a name that's defined twice"
    with scenarios {
  expect_run(
    `
      tax = 5% of profit => {error: circular definition: "profit" needs itself}
      profit = 9 000 F - tax => {error: circular definition: "tax" needs itself}
      catch = 3 crates + 20 kg => {error: incompatible units: crates and kg}
      sales = catch × 400 F/kg => {error: depends on line 3: incompatible units: crates and kg}
      ice = 500 F
      Ice = 600 F
      ice × 2 => {error: "ice" is defined twice, on line 5 and line 6}
      Fuel equals forty-five liters times the pump price => {44 550 francs}
      fuel / 7 => {about 6 364.29 francs}
      `,
    exit_code: 1,
    old_answer: ` {99 francs}`,
  )
}

test "mistakes on unmarked lines are reported, unless they may be story" {
  text = `
    Weather = rough
    Weather = calm, at last
    catch = 3 crates + 20 kg
    sales = catch * 2
    debt = debt + 1
    bait =>
    `
  expect fill(text, "").problems == [
    Problem { line: 3, message: "error: incompatible units: crates and kg" },
    Problem { line: 5, message: `error: circular definition: "debt" needs itself` },
    Problem { line: 6, message: `error: "bait" isn't defined` },
  ]
}

const example_trip: Str = embed "../examples/trip.txt"
const example_prices: Str = embed "../examples/prices.txt"

test "the example trip" {
  expect fill(example_trip, example_prices).problems == []
  expect answers(example_trip, example_prices) == [
    "39 600 francs",
    "9 000 francs",
    "575 kg",
    "300 625 francs",
    "246 012 francs",
    "246 012 francs: 147 607 for crew, 61 503 for boat, 36 902 for engine",
    "147 607 francs: 73 803 for Moussa, 36 902 for Ibou, 36 902 for Cheikh",
    "6 013 francs",
    "25 000 francs",
    "4 950 francs",
    "222 611 francs in cash: 61 503 for boat, 36 902 for engine, 73 803 for Moussa, 18 451 for Ibou (earned 36 902, still owes 6 549), 31 952 for Cheikh (earned 36 902, still owes 0)",
  ]
}
