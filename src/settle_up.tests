// Whole notes with debts and settlements. More are in payer.tests, stray_word.tests,
// limit_and_coin.tests and doubt_limit_and_coin.tests.
import server/scenarios
import ./helpers { answers, expect_filled }
import ./price_files { faulty_prices, usual_prices, with_limit }
import ./whole_note { expect_run }

test "a debt's answer is its amount, in whole francs" {
  expect_filled(
    `
      Ibou owes 5 L × pump price => {4 950 francs}
      - The crew OWES advance. => {0 francs} for rice
      Since Monday: hand 2 owes 2 F / 2 # Kayar => Dakar => {1 franc}
      Kayar => Dakar. Awa owes 9 F => {9 francs}
      advance = 0 F
      Ibou owes 0.5 F => {error: a debt has to be whole francs, and not below 0}
      Ibou owes -1 F => {error: a debt has to be whole francs, and not below 0}
      Ibou owes 500 => {error: a debt has to be whole francs, and not below 0}
      Ibou owes 2 crates => {error: a debt has to be whole francs, and not below 0} of ice
      Ibou owes rice => {error: "rice" isn't defined} since Monday
      Ibou owes 500 F for rice => {error: expected an operator such as + or × before "for"} today
      `,
    faulty_prices,
  )
}

test "a trip is settled" with scenarios {
  expect_run(
    `
      The Mame Coumba came home full.
      proceeds = 342 001 F - 60 L × pump price - 8 crates at ice price => {270 601 francs}
      Divide proceeds by agreed shares => {270 601 francs: 162 361 for crew, 67 650 for boat, 40 590 for engine}
      food = 6 000 F
      rest = crew pay - food
      Divide the rest equally among Moussa, Ibou, Cheikh and Lamine => {156 361 francs: 39 091 for Moussa, 39 090 for Ibou, 39 090 for Cheikh, 39 090 for Lamine}
      Divide boat pay by 2 for Awa and 1 for MOUSSA => {67 650 francs: 45 100 for Awa, 22 550 for MOUSSA}
      Ibou owes 50 000 F => {50 000 francs} for rice
      - cheikh owes 5 L × pump price => {4 950 francs}
      Since Monday: Cheikh owes 1 000 F => {1 000 francs}
      Settle up => {245 106 francs in cash: 6 000 for crew, 40 590 for engine, 61 641 for Moussa, 19 545 for Ibou (earned 39 090, still owes 30 455), 33 140 for Cheikh (earned 39 090, still owes 0), 39 090 for Lamine, 45 100 for Awa} on the beach
      `,
    prices: with_limit,
  )
}

test "a settlement covers what's below it, and nothing in the price file" with scenarios {
  expect_run(
    `
      1. settle up => {10 000 francs in cash: 0 for Ibou (earned 11 001, still owes 8 999), 0 for Cheikh (earned 10 001, still owes 0), 10 000 for Lamine, 0 for Pape (earned 0, still owes 700)}
      2. divide 30 002 F equally among Ibou, Cheikh, and Lamine => {30 002 francs: 10 001 for Ibou, 10 001 for Cheikh, 10 000 for Lamine}
      3. divide 1 000 F by 1 for Ibou, 0 for Pape and 0 for Modou => {1 000 francs: 1 000 for Ibou, 0 for Pape, 0 for Modou}
      Ibou owes 20 000 F => {20 000 francs}
      Cheikh owes Cheikh pay => {10 001 francs}
      Pape owes 700 F => {700 francs}
      Lamine owes 0 F => {0 francs}
      # Lamine owes Awa a visit
      `,
    prices: usual_prices + "\nLamine owes 500 F =>",
  )
}

test "a loss adds to a debt, and the note's limit comes first" with scenarios {
  expect_run(
    `
      repayment limit = 25%
      divide 30 599 F - 40 L × pump price equally among Ibou, Cheikh and Moussa => {-9 001 francs: -3 001 for Ibou, -3 000 for Cheikh, -3 000 for Moussa}
      divide 13 003 F equally among Moussa => {13 003 francs: 13 003 for Moussa}
      Ibou owes 2 000 F => {2 000 francs}
      Moussa owes 8 000 F => {8 000 francs}
      All agreed. Settle up => {7 503 francs in cash: 0 for Ibou (earned -3 001, still owes 5 001), 0 for Cheikh (earned -3 000, still owes 3 000), 7 503 for Moussa (earned 10 003, still owes 5 500)}
      `,
    prices: with_limit,
  )
}

test "a debtor with no share is refused" with scenarios {
  expect_run(
    `
      divide 10 000 F equally among Ndèye and Ibou => {10 000 francs: 5 000 for Ndèye, 5 000 for Ibou}
      Ndeye owes 2 000 F => {2 000 francs}
      settle up => {error: line 2 has a debt for "Ndeye", who has no share}
      `,
    exit_code: 1,
    prices: with_limit,
  )
}

test "every settlement in a note has the same answer" {
  answer = "6 francs in cash: 6 for Awa (earned 9, still owes 0)"
  text = """
    settle up => \{{answer}}
    divide 9 F equally among Awa => \{9 francs: 9 for Awa}
    We settle up => on Monday
    Awa owes 3 F => \{3 francs}
    Kayar => Dakar: settle up => \{{answer}} paid
    """
  expect_filled(text, "settle up =>")
  expect_filled(
    text
      .replace("Awa owes", "Ibou owes")
      .replace(answer, `error: line 4 has a debt for "Ibou", who has no share`)
  )
}

// The answer of a settlement on line 1, if line 2 pays 60 francs to the crew and 40 to the boat.
pub fn settled(rest: Str, prices: Str) -> Text {
  answers("settle up =>\ndivide 100 F by 3 for crew and 2 for boat =>\n{rest}", prices)[0]
}

pub const untouched = "100 francs in cash: 60 for crew, 40 for boat"

test settled {
  // Only the errors of what it covers stop it.
  "loop = loop + crew pay + boat pay =>", "divide 9 kg by a =>\nAwa owes 1 kg =>" => untouched
  "divide 9 F => paid", ""                  => "error: depends on line 3: expected a line like: divide proceeds by agreed shares"
  "divide a = 9 F by b =>", ""              => `error: depends on line 3: expected an operator such as + or × before "by"`
  "divide Awa pay equally among Awa =>", "" => `error: depends on line 3: circular definition: "Awa pay" needs itself`
  "crew owes 1 kg =>", ""                   => "error: depends on line 3: a debt has to be whole francs, and not below 0"
  "crew owes 1 F + => rice", ""             => "error: depends on line 3: expected a number or a name at the end"
}
