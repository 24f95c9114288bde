// Checks that each answer in `expected` is written afresh, and over a stale one.
fn expect_filled(expected: Str) {
  passages = note.cut(expected)
  for before in [none, some(Answer("999 francs"))] {
    answers = passages.map(passage => if passage.old_answer.is_empty() { none } else { before })
    expect fill(note.join(passages, answers)).text == expected
  }
}

test "names are followed up and down the note" {
  expect_filled(`
    We left Kayar at 5 => no wind, no moon.
    Fuel equals forty liters times the pump price => {39 600 francs} paid by Awa
    Weather = rough
    costs = fuel + ice => {45 600 francs}
    costs / 8 => {5 700 francs}
    ice = 4 crates at 1 500 F per crate
    pump price = 990 F/L
    `)
}

test "incompatible units show on the line, and on all that depend on it" {
  expect_filled(`
    catch = 3 crates + 20 kg => {error: incompatible units: crates and kg}
    sales = catch * 400 F/kg => {error: depends on line 1: incompatible units: crates and kg}
    0 * sales => {error: depends on line 1: incompatible units: crates and kg}
    ice = 2 * 500 F => {1 000 francs}
    `)
}

test "a circular definition shows on its lines, and on all that depend on it" {
  expect_filled(`
    tax = 5% of profit => {error: circular definition: "profit" needs itself}
    profit = 9 000 F - tax => {error: circular definition: "tax" needs itself}
    profit / 2 => {error: depends on line 2: circular definition: "tax" needs itself}
    ice = ice + 1 => {error: circular definition: "ice" needs itself}
    `)
}

test "a name has to be defined exactly once" {
  expect_filled(`
    ice = 500 F => {error: "ice" is defined twice, on line 1 and line 2}
    Ice = 600 F
    ice * 2 => {error: "ice" is defined twice, on line 1 and line 2}
    bait * 2 => {error: "bait" isn't defined}
    `)
}

test "mistakes on unmarked lines are reported, unless they may be story" {
  text = `
    Weather = rough
    Weather = calm, at last
    catch = 3 crates + 20 kg
    sales = catch * 2
    debt = debt + 1
    bait =>
    `
  expect fill(text).problems == [
    Problem { line: 3, message: "error: incompatible units: crates and kg" },
    Problem { line: 5, message: `error: circular definition: "debt" needs itself` },
    Problem { line: 6, message: `error: "bait" isn't defined` },
  ]
}
