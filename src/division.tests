// Whole notes that divide money: how a division is written, and where on its line it may stand.
import server/scenarios
import ./helpers { expect_filled }
import ./price_files { agreed, standing_pay, with_crew_pay }
import ./whole_note { expect_run }

test "proceeds are divided, and each party's pay has a name" {
  expect_filled(
    `
      boat pay + engine pay => {40 000 francs}
      Divide the proceeds by the agreed shares => {100 001 francs: 60 001 for crew, 25 000 for boat, 15 000 for engine} paid
      divide crew pay by two shares for Awa and hands - 1 for Ibou => {60 001 francs: 24 000 for Awa, 36 001 for Ibou}
      proceeds = 100 001 F
      hands = 4
      Divide the rest by Friday.
      `,
    agreed,
  )
}

test "the note may have shares of its own" {
  expect_filled(
    `
      agreed shares = crew share for crew, 1 part for boat => {75% for crew, 25% for boat}
      crew share = 3
      divide 200 F divided by 2 by agreed shares => {100 francs: 75 for crew, 25 for boat}
      engine pay => {error: "engine pay" isn't defined}
      food for crew = 500 F
      food for crew + food for crew => {1 000 francs}
      `,
    agreed,
  )
}

test "equal parts are a division with 1 for each" {
  expect_filled(`
    Divide 101 F equally among the crew, Awa, and hand 2. => {101 francs: 34 for crew, 34 for Awa, 33 for hand 2} paid
    divide crew pay divided by 2 EQUALLY AMONG Ibou => {17 francs: 17 for Ibou}
    Ibou pay => {17 francs}
    divide 9 F equally among Pape and pape => {error: "pape" has two shares in the list}
    divide 9 F equally among => {error: expected names like: Ibou, Cheikh and Lamine}
    divide 9 F equally among 3 => {error: expected names like: Ibou, Cheikh and Lamine}
    divide 9 F equally among Pape and => {error: expected names like: Ibou, Cheikh and Lamine}
    divide 9 F equally among Pape 2 for Modou => {error: expected names like: Ibou, Cheikh and Lamine}
    divide 9 F equally => {error: expected a line like: divide proceeds by agreed shares}
    `)
}

test "a division that can't be made says why" {
  expect_filled(
    `
      divide 9 F => {error: expected a line like: divide proceeds by agreed shares}
      divide 9 F by 3 => {error: expected shares like: 3 for crew, 1 for boat and 1 for engine}
      divide 9 F by 1 for Awa 2 for Ibou => {error: expected shares like: 3 for crew, 1 for boat and 1 for engine}
      divide 9 F by 1 for Awa, 2 for awa => {error: "awa" has two shares in the list}
      divide 9 F by hands => {error: "hands" isn't a list of shares, like: 3 for crew, 1 for boat}
      divide 9 F by custom => {error: "custom" isn't defined}
      divide hands + bait by agreed shares => {error: "bait" isn't defined}
      2 * agreed shares => {error: "agreed shares" is a list of shares, and not an amount}
      hands = 3
      `,
    agreed,
  )
}

test "nobody's pay outlives an error in the proceeds" {
  expect_filled(
    `
      proceeds = 9 000 F - 40 L
      divide proceeds by agreed shares => {error: depends on line 1: incompatible units: francs and liters}
      crew pay => {error: depends on line 1: incompatible units: francs and liters}
      `,
    agreed,
  )
  expect_filled(
    `
      proceeds = 9 000 F - boat pay => {error: circular definition: "boat pay" needs itself}
      divide proceeds by agreed shares => {error: circular definition: "proceeds" needs itself}
      `,
    agreed,
  )
}

test "a division may follow a label" with scenarios {
  expect_run(
    `
      proceeds = 100 000 F
      We landed at 5. Today: divide the proceeds by the agreed shares => {100 000 francs: 60 000 for crew, 25 000 for boat, 15 000 for engine}
      All agreed. Divide crew pay by 2 for Moussa and 1 for Ibou => {60 000 francs: 40 000 for Moussa, 20 000 for Ibou} paid
      Moussa pay => {40 000 francs}
      `,
    prices: with_crew_pay,
  )
}

test "a division may follow an arrow that's story" {
  expect_filled(
    `
      8/1/2027 => Dakar. Divide 100 F by agreed shares => {100 francs: 60 for crew, 25 for boat, 15 for engine} paid
      Kayar => Dakar: divide crew pay by 1 for Awa # cash => bank => {60 francs: 60 for Awa}
      Kayar => divide 100 F by agreed shares => {error: a line can have only one calculation}
      Kayar => Dakar: divide 100 F by agreed shares # cash => bank
      Kayar => Dakar # then => home: divide 100 F by agreed shares => paid
      Kayar => Dakar: divide 100 F by agreed shares
      crew pay => {60 francs}
      `,
    standing_pay,
  )
}

test "a divide that can't begin a division pays nobody" {
  expect_filled(
    `
      Then divide 100 F by agreed shares => paid
      Today: divide 100 F by agreed shares
      2 + 2 => {4} Today: divide 100 F by agreed shares => paid
      Crew = 8. Today: divide 100 F by agreed shares => {error: expected an operator such as + or × before "."}
      # Today: divide 100 F by agreed shares => paid
      Kayar - Dakar => by truck. Divide 100 F by agreed shares => paid
      (Kayar) times pump price => = 100 F/L. Divide 100 F by agreed shares => {error: a line can have only one calculation}
      Kayar: Ibou owes 5 F => {5 francs} Dakar: divide 100 F by agreed shares => {error: a line can have only one calculation}
      crew pay => {500 francs}
      `,
    standing_pay,
  )
}
