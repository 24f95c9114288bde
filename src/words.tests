import server/scenarios
import ./helpers { expect_filled }
import ./price_files { with_crew_pay }
import ./whole_note { expect_run }

// The keys of a line's tokens, and then a # if it has a remark.
fn keys(line: Str) -> Text {
  found = at_line_start(line)
  found.tokens().map(token => token.key).join("|") + if found.has_remark { " #" } else { "" }
}

test keys {
  "\u{feff}PÊCHE pe\u{302}che" => "pêche|pêche"
  "ice # bought in Kayar"      => "ice #"
  "bill #7 #\u{ad}8 ##9"       => "bill|#|7|#|8 #"
  "bill #7"                    => "bill|#|7"
  "#7: ice"                    => " #"
  " 2)\u{a0}#7: ice"           => " #"
  "-#7"                        => "-|#|7"
  "-# ice"                     => "- #"
}

test "after an arrow, there's no bullet, and a number with a # is no remark" {
  expect after_arrow(" - paid") == Words { text: " - paid", has_remark: false }
  expect after_arrow(" #7 # paid") == Words { text: " #7 ", has_remark: true }
}

test "a numbered line is read" with scenarios {
  expect_run(`
    1) ice price = 2 000 F per crate
    2) ice = 6 crates at ice price => {12 000 francs}
    10) divide 112 001 F - ice by agreed shares => {100 001 francs: 60 001 for crew, 25 000 for boat, 15 000 for engine}
    `)
}

test "a number with a full stop is a bullet" with scenarios {
  expect_run(
    `
      1. proceeds = 100 001 F
      2. divide proceeds by agreed shares => {100 001 francs: 60 001 for crew, 25 000 for boat, 15 000 for engine} paid
      3. crew pay - 1 F => {60 000 francs}
      10. 500 F + 200 F => {700 francs} for bait
      `,
    prices: with_crew_pay,
  )
}

test "a line's number is no part of its calculation" {
  expect_filled(`
    1) 500 F + 2 F => {502 francs}
    2) - 5 + 3 => {-2}
    (3) - 5 => {-2}
    4. - 5 + 3 => {-2}
    5.5 + 3 => {8.5}
    6.=> {6}
    `)
}

test "a list that's pasted from a word processor keeps its signs" with scenarios {
  expect_run("""
    -\t500 F + 200 F => \{700 francs}
    -\u{a0}500 F + 200 F => \{700 francs}
    \u{a0}- 500 F + 200 F => \{700 francs}
    - – 500 F + 200 F => \{-300 francs}
    1)\tice price = 2 000 F per crate
    •\tice = 6 crates at ice price => \{12 000 francs}
    """)
}

test "a long dash is a bullet" with scenarios {
  expect_run(
    """
      — 40 L × pump price => \{39 600 francs} paid by Awa
      — Divide 100 000 F by agreed shares => \{100 000 francs: 60 000 for crew, 25 000 for boat, 15 000 for engine} paid
      \u{2010} each = crew pay / 5 => \{12 000 francs}
      \u{2011} ice = 9 000 F
      \u{2012} boat owes ice => \{9 000 francs}
      \u{2015} Settle up => \{91 000 francs in cash: 60 000 for crew, 16 000 for boat (earned 25 000, still owes 0), 15 000 for engine} on the beach
      """,
    prices: with_crew_pay,
  )
}

test "a soft hyphen or a direction mark in pasted text changes no answer" with scenarios {
  expect_run("""
    pump pri\u{ad}ce = 1 050 F/L
    fuel = 40 L × pump price => \{42 000 francs}
    \u{200e}- 500 F + 200 F => \{700 francs}
    """)
}

test "a marker on a line that's all remark is told so" with scenarios {
  expect_run(`# bait = 500 F => {error: this line is a remark: remove its marker}`, exit_code: 1)
}

test "each marker on a line that's all remark is told so" {
  expect_filled(`
    # bait = 500 F => {error: this line is a remark: remove its marker}
    - # Kayar => Dakar => {error: this line is a remark: remove its marker} # or => {error: this line is a remark: remove its marker}
    => {error: expected a number or a name at the end} # bait
    2 # a => {2} # b => {error: a line can have only one calculation}
    `)
}

test "a receipt's number doesn't hide its line" with scenarios {
  expect_run(`
    Trip #12: pump price = 1 050 F/L
    fuel = 40 L × pump price => {42 000 francs} # Awa owes nothing for it
    Sale #2: divide 90 000 F - fuel equally among Ibou and Awa => {48 000 francs: 24 000 for Ibou, 24 000 for Awa} paid
    Receipt #12: Ibou owes 5 000 F => {5 000 francs} for rice
    #13: Awa owes 700 F => cancelled
    ice = 9 000 F => {9 000 francs} bill #7 #Awa owes nothing
    Settle up => {43 000 francs in cash: 19 000 for Ibou (earned 24 000, still owes 0), 24 000 for Awa}
    `)
}
