import server/scenarios
import ./helpers { expect_filled }
import ./price_files { agreed, faulty_prices }
import ./sheet
import ./whole_note { expect_run }

// For each statement: its line, its name, ? if it gets an answer, and why it can't be read.
fn found(text: Str) -> Text {
  read_all(note.cut(text), [])
    .map(statement => {
      mark = if statement.answer_at is none { "" } else { "?" }
      why = if statement.body is :unreadable(mistake) { " {mistake.message()}" } else { "" }
      "{statement.line} {statement.name?.key else "-"}{mark}{why}"
    })
    .join("; ")
}

test found {
  "We left at 5, with 8 men."                      => ""
  "Kayar => Dakar, 2 + 2 => 5"                     => ""
  "fuel + ice = 5"                                 => ""
  "# fuel = 5"                                     => ""
  "Story\r\nfuel = 5 =>\r\nice = 6 # a guess\r\n2 + 2 =>" => "2 fuel?; 3 ice; 4 -?"
  "The fuel equals forty liters."                  => "1 fuel"
  "\u{feff}- 2 + 2 =>\n  • ice = 6\n3. tea = 7\nAt 5:30: oil = 8" => "1 -?; 2 ice; 3 tea; 4 oil"
  "\u{feff}1) ice = 6\n  10) 2 + 2 =>"             => "1 ice; 2 -?"
  "1)ice = 6\n) ice = 6\na) ice = 6\n1.5) ice = 6" => ""
  "fuel = 5 => paid by Awa"                        => "1 fuel?"
  "2 + 2 => # to check\n3 + 3 =>\u{a0}"            => "1 -?; 2 -?"
  `2 + 2 => {4} or so`                             => "1 -?"
  "Weather = rough, then calm"                     => `1 weather expected an operator such as + or × before ","`
  "fuel + ice = 5 =>"                              => "1 -? expected just a name before the equals sign"
  `# fuel = 5 => {5}`                              => "1 -? this line is a remark: remove its marker"
  `a = 1 => {1} b = 2 => {2}`                      => "1 a?; 1 -? a line can have only one calculation"
}

test "a calculation with a remark gets its answer" with scenarios {
  expect_run(`
    40 L × pump price => {39 600 francs} paid by Awa
    12 crates of sardinella at 9 000 F per crate => {108 000 francs} 100 000 F paid so far
    Kayar => Dakar
    Kayar - Dakar => by truck
    12 crates of sardinella => Dakar
    `)
}

test "an arrow with words after it is a marker after amounts that are joined" {
  expect_filled(
    `
      crew pay / 4 => {15 francs} each
      divide 100 F by agreed shares => {100 francs: 60 for crew, 25 for boat, 15 for engine}
      round(10 F / 3) => {3 francs} or so
      -(2 + 3) => {-5} 5
      3 kg + 4 L => {error: incompatible units: kg and liters} in the hold
      crew pay => in cash
      -round((crew pay)) => in cash
      crew pay - advance => in cash
      2 crates for Awa and 3 crates for Ibou => Dakar
      2 + 2
      `,
    agreed,
  )
}

test "an answer before a remark gives way to an error if one of its names is lost" {
  expect_filled(`ice price - 1 F/kg => {99 francs per kg} for Awa`, faulty_prices)
  expect sheet.fill(`ice price - 1 F/kg => {99 francs per kg} for Awa`, "").text
    == `ice price - 1 F/kg => {error: "ice price" isn't defined} for Awa`
}

test "an arrow after a date, or in a remark, is story" with scenarios {
  expect_run(`
    8/1/2027 => Dakar
    2027-01-08 => Dakar
    - 5-6 => at sea
    12 - 7 => {5} left ashore
    12/4 => {3}
    ice = 9 000 F # Kayar => Dakar
    bait = 500 F # checked => {500 francs}
    ice + bait => {9 500 francs}
    `)
}

test "only bare figures with slashes and hyphens are a date" {
  expect_filled(`
    8/1-9/1 => at sea
    8/1/2027. => Dakar
    1.5-2 => meters of swell
    100 000/4 => {25 000} each
    8F/2 => {4 francs} each
    8/2+1 => {5} each
    -8/2 => {-4} each
    eight/2 => {4} each
    each = 8/2 => {4} for now
    `)
}

test "arrows, remarks and numbers with a # may share a line" with scenarios {
  expect_run(
    `
      Kayar => Dakar: divide 901 F equally among Ibou and Awa # cash => bank => {901 francs: 451 for Ibou, 450 for Awa}
      — #4 Kayar => Dakar => {error: this line is a remark: remove its marker}
      Ibou pay + 1 F => {452 francs} and Awa pay => {error: a line can have only one calculation}
      Awa pay => #12
      Bill #7: Awa owes 50 F => {50 francs} #8
      Settle up => {851 francs in cash: 451 for Ibou, 400 for Awa (earned 450, still owes 0)}
      `,
    exit_code: 1,
  )
}
