import server/scenarios
import ./helpers { expect_filled }
import ./whole_note { expect_run }

test "a line that reads two ways is a formula only if its names are defined" with scenarios {
  expect_run(
    `
      hands = 3
      custom = hands for crew and 1 for boat => {75% for crew, 25% for boat}
      food for crew = 500 F
      tea for crew and boat = 200 F
      tea for crew and boat + food for crew => {700 francs}
      Divide 1 001 F by custom => {1 001 francs: 751 for crew, 250 for boat}
      Awa owes = 700 F
      Awa owes - 500 F => {200 francs} after today
      Ibou owes - 500 F => {error: a debt has to be whole francs, and not below 0}
      Ibou owes food for crew => {500 francs}
      `,
    exit_code: 1,
  )
}

test "shares that are names may be joined by just an and" {
  expect_filled(`
    custom = hands for crew and 1 for boat => {75% for crew, 25% for boat}
    divide 100 F by custom => {100 francs: 75 for crew, 25 for boat}
    hands = 3
    tea for crew and boat = 200 F
    tea for crew and boat + Awa pay + ice for fish => {509 francs}
    ice for fish = 300 F
    divide 9 F by 1 for Awa => {9 francs: 9 for Awa}
    `)
}

test "an owes that's no debt is read as any other word is" {
  expect_filled(`
    Ibou owes 500 F
    Ibou owes => a lot
    Ibou owes 500 F. We left Kayar => Dakar
    Yesterday, Ibou owes 500 F => for rice
    Kayar => Ibou owes 500 F => for rice
    Awa owes = 700 F
    Awa owes => {700 francs}
    Awa owes - 500 F => {200 francs} after today
    Awa owes × 2 => {1 400 francs}
    Awa owes 500 F => {500 francs}
    `)
}
