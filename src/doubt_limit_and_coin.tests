// A slip in the limit or the coin stops a settlement, even if neither file defines that name.
import server/scenarios
import ./helpers { expect_filled, last_answer, picked, picked_text }
import ./settle_up { settled, untouched }
import ./sheet
import ./whole_note { expect_run }

test "a limit that neither file defines can be in doubt" with scenarios {
  expect_run(
    `
      Today the repayment limit = 50%
      divide 20 003 F equally among Awa and Ibou => {20 003 francs: 10 002 for Awa, 10 001 for Ibou}
      Ibou owes 9 000 F => {9 000 francs}
      settle up => {error: line 1 may be setting "repayment limit": put just that name before its equals sign}
      `,
    exit_code: 1,
  )
}

test "a coin that neither file defines can be in doubt" with scenarios {
  expect_run(
    `
      divide 20 003 F equally among Awa and Ibou => {20 003 francs: 10 002 for Awa, 10 001 for Ibou}
      smallest coin (Kayar) = 50 F
      settle up => {error: line 2 may be setting "smallest coin": put just that name before its equals sign}
      `,
    exit_code: 1,
  )
}

test "the price file can put the limit in doubt" with scenarios {
  expect_run(
    `
      Divide 40 000 F equally among Ibou => {40 000 francs: 40 000 for Ibou}
      Ibou owes 25 000 F => {25 000 francs}
      Settle up => {error: line 1 of the price file may be setting "repayment limit": put just that name before its equals sign}
      `,
    exit_code: 1,
    prices: "Today the repayment limit = 50%\n",
  )
}

test "the price file can put the coin in doubt, but no name that's defined" with scenarios {
  expect_run(
    `
      repayment limit = 50%
      fuel = 40 L × pump price => {39 600 francs}
      Divide 39 091 F equally among Moussa => {39 091 francs: 39 091 for Moussa}
      Settle up => {error: line 5 of the price file may be setting "smallest coin": put that on a line of its own}
      `,
    exit_code: 1,
    prices: `
      pump price = 990 F/L
      agreed shares = 60% for crew, 25% for boat and 15% for engine
      Today the repayment limit = 25%
      Last year the pump price = 900 F/L
      Boats = 8. In Kayar: smallest coin = 50 F
      `,
  )
}

test "the note's doubt about the coin comes ahead of the price file's about the limit"
    with scenarios {
  expect_run(
    `
      Divide 40 010 F equally among Ibou => {40 010 francs: 40 010 for Ibou}
      smallest coin (Kayar) = 50 F
      smallest coin × 2 => {error: "smallest coin" isn't defined}
      Settle up => {error: line 2 may be setting "smallest coin": put just that name before its equals sign}
      `,
    exit_code: 1,
    prices: "Today the repayment limit = 50%\n",
  )
}

test "a name that neither file defines is only in doubt for a settlement" {
  text = `
    Today the repayment limit = 50% => {50%}
    repayment limit => {error: "repayment limit" isn't defined}
    kept = repayment limit × 9 F
    repayment limit × 9 F => kept
    settle up => {error: line 1 may be setting "repayment limit": put just that name before its equals sign}
    settle up => {error: line 1 may be setting "repayment limit": put just that name before its equals sign}
    `
  expect_filled(text)
  expect sheet.fill(text, "").problems.map(problem => problem.line) == [2, 5, 6]
}

// A line is made of these, with the limit or the coin for each _.
const scraps: List<Text> = [
  "_ ", "Today the _ ", "_ (Kayar) ", "old _ ", "= 50% ", "= 5 F ", "equals ", "= old _ ", "= _ ",
  "Boats = 8", ". ", ": ", ", ", "- ", "# ", "=> ", "=> paid ", "× 2 ", "\n", "\nold _ × 2 =>\n",
]

// The settlement is the note's last line, so `own` and `prices` both begin on line 1.
fn settlement(own: Str, prices: Str) -> Text {
  last_answer("{own}\ndivide 91 F equally among Awa =>\nAwa owes 70 F =>\nsettle up =>", prices)
}

test "a limit or a coin is heeded just the same in either file" (picks: List<u8>, slip: u8) {
  drawn = picked_text(scraps, picks)
  for name in ["repayment limit", "smallest coin"] {
    for ending in ["", "{picked(scraps[..4], slip)}= 50%"] {
      lines = (drawn + ending).replace("_", name)
      (in_note, in_prices) = (settlement(lines, ""), settlement("", lines))

      expect in_prices.replace(" of the price file", "") == in_note
      if in_note.starts_with("error: line ") {
        expect in_prices.contains(" of the price file may be setting ")
      }
    }
  }
}

test "the note's doubt is named first, and a definition in either file ends the price file's" {
  (name, value) = each(("repayment limit", "50%"), ("smallest coin", "5 F"))
  (sound, slip) = ("{name} = {value}", each("Today the {name} = 1", "a = 8. Today: {name} = 1"))
  expect settlement("\n{slip}", slip) == settlement("\n{slip}", "")
  expect settlement(sound, slip) == settlement(sound, "")
  expect settlement("", "{slip}\n{sound}") == settlement(sound, "")
  expect sheet.fill("{name} =>", slip) == sheet.fill("{name} =>", "")
}

test settled {
  // The note's lines can put the price file's limit in doubt.
  "new repayment limit = 9%", "repayment limit = 50%"               => `error: line 3 may be setting "repayment limit": put just that name before its equals sign`
  "repayment limit (today) = 9%. Settle up =>", "repayment limit = 50%" => `error: line 3 may be setting "repayment limit": put just that name before its equals sign`
  "settle up => with repayment limit = 9%", "repayment limit = 50%" => `error: line 3 may be setting "repayment limit": put just that name before its equals sign`

  // It can be in doubt even if neither file defines it, with the usual excuses.
  "Today the repayment limit = 9%", ""                              => `error: line 3 may be setting "repayment limit": put just that name before its equals sign`
  "Crew = 8. Today: repayment limit = 9%", ""                       => `error: line 3 may be setting "repayment limit": put that on a line of its own`
  "old repayment limit = 9%\nold repayment limit =>", ""            => untouched
  "# repayment limit = 9%", ""                                      => untouched
  "# repayment limit = 9%", "Today the repayment limit = 9%"        => `error: line 1 of the price file may be setting "repayment limit": put just that name before its equals sign`
  "old repayment limit =>", "old repayment limit = 9%"              => untouched
  "smallest coin (Kayar) = 5 F", "Today the repayment limit = 9%"   => `error: line 3 may be setting "smallest coin": put just that name before its equals sign`

  // So can the coin.
  "new smallest coin = 5 F", "smallest coin = 25 F"                 => `error: line 3 may be setting "smallest coin": put just that name before its equals sign`
  "settle up => with smallest coin = 5 F", ""                       => `error: line 3 may be setting "smallest coin": put just that name before its equals sign`
  "old smallest coin = 7 F\nsmallest coin = 5 F", ""                => untouched
}
