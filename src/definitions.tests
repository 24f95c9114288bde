import ./helpers { expect_filled }
import ./price_files { agreed, faulty_prices }
import ./sheet

test "names are followed up and down the note" {
  expect_filled(`
    We left Kayar at 5 => no wind, no moon.
    Fuel equals forty liters times the pump price => {39 600 francs} paid by Awa
    Weather = rough
    costs = fuel + ice => {45 600 francs}
    costs / 8 => {5 700 francs}
    ice = 4 crates at 1 500 F per crate
    pump price = 990 F/L
    `)
}

test "a name has to be defined exactly once" {
  expect_filled(`
    ice = 500 F => {error: "ice" is defined twice, on line 1 and line 2}
    Ice = 600 F
    ice * 2 => {error: "ice" is defined twice, on line 1 and line 2}
    bait * 2 => {error: "bait" isn't defined}
    `)
}

test "a name comes from the price file, unless the note defines it" {
  expect_filled(
    `
      20 kg * ice price => {2 000 francs}
      fuel cost => {40 000 francs}
      fuel = 40 L
      Today: pump price = 1 000 F/L
      `,
    faulty_prices,
  )
}

test "the price file isn't used in place of a definition that can't be read" {
  expect_filled(
    `
      pump price = 1 000 F/L +
      40 L * pump price => {error: depends on line 1: expected a number or a name at the end}
      `,
    faulty_prices,
  )
}

test "a mistake in the price file only matters to the lines that use it" {
  expect sheet.fill("ice price =>", faulty_prices).problems == []
  expect_filled(
    `
      bait price => {error: depends on line 5 of the price file: incompatible units: kg and francs}
      oil price => {error: "oil price" is defined twice, on line 6 of the price file and line 7 of the price file}
      fuel = fuel cost => {error: circular definition: "fuel cost" needs itself}
      `,
    faulty_prices,
  )
}

test "a party that's paid twice has no one pay" {
  expect_filled(
    `
      divide 20 F by agreed shares => {20 francs: 12 for crew, 5 for boat, 3 for engine}
      divide 9 F by 2 for crew, 1 for Awa => {9 francs: 6 for crew, 3 for Awa}
      crew pay => {error: "crew pay" is defined twice, on line 1 and line 2}
      Awa pay => {3 francs}
      `,
    agreed + "\nAwa pay = 500 F",
  )
}
