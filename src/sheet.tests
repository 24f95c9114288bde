import ./helpers { answers, expect_filled }
import ./price_files { agreed, faulty_prices, standing_pay }

test "names are followed up and down the note" {
  expect_filled(`
    We left Kayar at 5 => no wind, no moon.
    Fuel equals forty liters times the pump price => {39 600 francs} paid by Awa
    Weather = rough
    costs = fuel + ice => {45 600 francs}
    costs / 8 => {5 700 francs}
    ice = 4 crates at 1 500 F per crate
    pump price = 990 F/L
    `)
}

test "incompatible units show on the line, and on all that depend on it" {
  expect_filled(`
    catch = 3 crates + 20 kg => {error: incompatible units: crates and kg}
    sales = catch * 400 F/kg => {error: depends on line 1: incompatible units: crates and kg}
    0 * sales => {error: depends on line 1: incompatible units: crates and kg}
    ice = 2 * 500 F => {1 000 francs}
    `)
}

test "a circular definition shows on its lines, and on all that depend on it" {
  expect_filled(`
    tax = 5% of profit => {error: circular definition: "profit" needs itself}
    profit = 9 000 F - tax => {error: circular definition: "tax" needs itself}
    profit / 2 => {error: depends on line 2: circular definition: "tax" needs itself}
    ice = ice + 1 => {error: circular definition: "ice" needs itself}
    `)
}

test "a name has to be defined exactly once" {
  expect_filled(`
    ice = 500 F => {error: "ice" is defined twice, on line 1 and line 2}
    Ice = 600 F
    ice * 2 => {error: "ice" is defined twice, on line 1 and line 2}
    bait * 2 => {error: "bait" isn't defined}
    `)
}

test "mistakes on unmarked lines are reported, unless they may be story" {
  text = `
    Weather = rough
    Weather = calm, at last
    catch = 3 crates + 20 kg
    sales = catch * 2
    debt = debt + 1
    bait =>
    `
  expect fill(text, "").problems == [
    Problem { line: 3, message: "error: incompatible units: crates and kg" },
    Problem { line: 5, message: `error: circular definition: "debt" needs itself` },
    Problem { line: 6, message: `error: "bait" isn't defined` },
  ]
}

test "a name comes from the price file, unless the note defines it" {
  expect_filled(
    `
      20 kg * ice price => {2 000 francs}
      fuel cost => {40 000 francs}
      fuel = 40 L
      Today: pump price = 1 000 F/L
      `,
    faulty_prices,
  )
}

test "the price file isn't used in place of a definition that can't be read" {
  expect_filled(
    `
      pump price = 1 000 F/L +
      40 L * pump price => {error: depends on line 1: expected a number or a name at the end}
      `,
    faulty_prices,
  )
}

test "a mistake in the price file only matters to the lines that use it" {
  expect fill("ice price =>", faulty_prices).problems == []
  expect_filled(
    `
      bait price => {error: depends on line 5 of the price file: incompatible units: kg and francs}
      oil price => {error: "oil price" is defined twice, on line 6 of the price file and line 7 of the price file}
      fuel = fuel cost => {error: circular definition: "fuel cost" needs itself}
      `,
    faulty_prices,
  )
}

test "proceeds are divided, and each party's pay has a name" {
  expect_filled(
    `
      boat pay + engine pay => {40 000 francs}
      Divide the proceeds by the agreed shares => {100 001 francs: 60 001 for crew, 25 000 for boat, 15 000 for engine} paid
      divide crew pay by two shares for Awa and hands - 1 for Ibou => {60 001 francs: 24 000 for Awa, 36 001 for Ibou}
      proceeds = 100 001 F
      hands = 4
      Divide the rest by Friday.
      `,
    agreed,
  )
}

test "the note may have shares of its own" {
  expect_filled(
    `
      agreed shares = crew share for crew, 1 part for boat => {75% for crew, 25% for boat}
      crew share = 3
      divide 200 F divided by 2 by agreed shares => {100 francs: 75 for crew, 25 for boat}
      engine pay => {error: "engine pay" isn't defined}
      food for crew = 500 F
      food for crew + food for crew => {1 000 francs}
      `,
    agreed,
  )
}

test "shares that are names may be joined by just an and" {
  expect_filled(`
    custom = hands for crew and 1 for boat => {75% for crew, 25% for boat}
    divide 100 F by custom => {100 francs: 75 for crew, 25 for boat}
    hands = 3
    tea for crew and boat = 200 F
    tea for crew and boat + Awa pay + ice for fish => {509 francs}
    ice for fish = 300 F
    divide 9 F by 1 for Awa => {9 francs: 9 for Awa}
    `)
}

test "nobody's pay outlives an error in the proceeds" {
  expect_filled(
    `
      proceeds = 9 000 F - 40 L
      divide proceeds by agreed shares => {error: depends on line 1: incompatible units: francs and liters}
      crew pay => {error: depends on line 1: incompatible units: francs and liters}
      `,
    agreed,
  )
  expect_filled(
    `
      proceeds = 9 000 F - boat pay => {error: circular definition: "boat pay" needs itself}
      divide proceeds by agreed shares => {error: circular definition: "proceeds" needs itself}
      `,
    agreed,
  )
}

test "a division that can't be made says why" {
  expect_filled(
    `
      divide 9 F => {error: expected a line like: divide proceeds by agreed shares}
      divide 9 F by 3 => {error: expected shares like: 3 for crew, 1 for boat and 1 for engine}
      divide 9 F by 1 for Awa 2 for Ibou => {error: expected shares like: 3 for crew, 1 for boat and 1 for engine}
      divide 9 F by 1 for Awa, 2 for awa => {error: "awa" has two shares in the list}
      divide 9 F by hands => {error: "hands" isn't a list of shares, like: 3 for crew, 1 for boat}
      divide 9 F by custom => {error: "custom" isn't defined}
      divide hands + bait by agreed shares => {error: "bait" isn't defined}
      2 * agreed shares => {error: "agreed shares" is a list of shares, and not an amount}
      hands = 3
      `,
    agreed,
  )
}

test "equal parts are a division with 1 for each" {
  expect_filled(`
    Divide 101 F equally among the crew, Awa, and hand 2. => {101 francs: 34 for crew, 34 for Awa, 33 for hand 2} paid
    divide crew pay divided by 2 EQUALLY AMONG Ibou => {17 francs: 17 for Ibou}
    Ibou pay => {17 francs}
    divide 9 F equally among Pape and pape => {error: "pape" has two shares in the list}
    divide 9 F equally among => {error: expected names like: Ibou, Cheikh and Lamine}
    divide 9 F equally among 3 => {error: expected names like: Ibou, Cheikh and Lamine}
    divide 9 F equally among Pape and => {error: expected names like: Ibou, Cheikh and Lamine}
    divide 9 F equally among Pape 2 for Modou => {error: expected names like: Ibou, Cheikh and Lamine}
    divide 9 F equally => {error: expected a line like: divide proceeds by agreed shares}
    `)
}

test "a party that's paid twice has no one pay" {
  expect_filled(
    `
      divide 20 F by agreed shares => {20 francs: 12 for crew, 5 for boat, 3 for engine}
      divide 9 F by 2 for crew, 1 for Awa => {9 francs: 6 for crew, 3 for Awa}
      crew pay => {error: "crew pay" is defined twice, on line 1 and line 2}
      Awa pay => {3 francs}
      `,
    agreed + "\nAwa pay = 500 F",
  )
}

test "a division may follow an arrow that's story" {
  expect_filled(
    `
      8/1/2027 => Dakar. Divide 100 F by agreed shares => {100 francs: 60 for crew, 25 for boat, 15 for engine} paid
      Kayar => Dakar: divide crew pay by 1 for Awa # cash => bank => {60 francs: 60 for Awa}
      Kayar => divide 100 F by agreed shares => {error: a line can have only one calculation}
      Kayar => Dakar: divide 100 F by agreed shares # cash => bank
      Kayar => Dakar # then => home: divide 100 F by agreed shares => paid
      Kayar => Dakar: divide 100 F by agreed shares
      crew pay => {60 francs}
      `,
    standing_pay,
  )
}

test "a divide that can't begin a division pays nobody" {
  expect_filled(
    `
      Then divide 100 F by agreed shares => paid
      Today: divide 100 F by agreed shares
      2 + 2 => {4} Today: divide 100 F by agreed shares => paid
      Crew = 8. Today: divide 100 F by agreed shares => {error: expected an operator such as + or × before "."}
      # Today: divide 100 F by agreed shares => paid
      Kayar - Dakar => by truck. Divide 100 F by agreed shares => paid
      (Kayar) times pump price => = 100 F/L. Divide 100 F by agreed shares => {error: a line can have only one calculation}
      Kayar: Ibou owes 5 F => {5 francs} Dakar: divide 100 F by agreed shares => {error: a line can have only one calculation}
      crew pay => {500 francs}
      `,
    standing_pay,
  )
}

test "a debt's answer is its amount, in whole francs" {
  expect_filled(
    `
      Ibou owes 5 L × pump price => {4 950 francs}
      - The crew OWES advance. => {0 francs} for rice
      Since Monday: hand 2 owes 2 F / 2 # Kayar => Dakar => {1 franc}
      Kayar => Dakar. Awa owes 9 F => {9 francs}
      advance = 0 F
      Ibou owes 0.5 F => {error: a debt has to be whole francs, and not below 0}
      Ibou owes -1 F => {error: a debt has to be whole francs, and not below 0}
      Ibou owes 500 => {error: a debt has to be whole francs, and not below 0}
      Ibou owes 2 crates => {error: a debt has to be whole francs, and not below 0} of ice
      Ibou owes rice => {error: "rice" isn't defined} since Monday
      Ibou owes 500 F for rice => {error: expected an operator such as + or × before "for"} today
      `,
    faulty_prices,
  )
}

test "an owes that's no debt is read as any other word is" {
  expect_filled(`
    Ibou owes 500 F
    Ibou owes => a lot
    Ibou owes 500 F. We left Kayar => Dakar
    Yesterday, Ibou owes 500 F => for rice
    Kayar => Ibou owes 500 F => for rice
    Awa owes = 700 F
    Awa owes => {700 francs}
    Awa owes - 500 F => {200 francs} after today
    Awa owes × 2 => {1 400 francs}
    Awa owes 500 F => {500 francs}
    `)
}

const example_trip: Str = embed "../examples/trip.txt"
const example_prices: Str = embed "../examples/prices.txt"

test "the example trip" {
  expect fill(example_trip, example_prices).problems == []
  expect answers(example_trip, example_prices) == [
    "39 600 francs",
    "9 000 francs",
    "575 kg",
    "300 625 francs",
    "246 012 francs",
    "246 012 francs: 147 607 for crew, 61 503 for boat, 36 902 for engine",
    "147 607 francs: 73 803 for Moussa, 36 902 for Ibou, 36 902 for Cheikh",
    "6 013 francs",
    "25 000 francs",
    "4 950 francs",
    "222 611 francs in cash: 61 503 for boat, 36 902 for engine, 73 803 for Moussa, 18 451 for Ibou (earned 36 902, still owes 6 549), 31 952 for Cheikh (earned 36 902, still owes 0)",
  ]
}
