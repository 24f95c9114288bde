// Whatever the clerk types is kept, even braces, and a second run changes nothing.
import ./helpers { picked_text }
import ./sheet

// Leaves out each pair of braces that's directly after a marker. It's written from README.md, and
// shares nothing with the program.
fn without_answers(text: Str) -> Text {
  var own = "", rest = text
  while rest.cut_text("=>") is (before, some(after)) {
    own.add("{before}=>")
    rest = after
    opened = after.trim_start_chars(blanks).strip_prefix("\{") else continue
    (inside, some(closed)) = opened.cut('}') else continue
    if not inside.has('{') and not inside.has('\n') { rest = closed }
  }

  own + rest
}

const blanks = ascii_set(" \t")

test without_answers {
  `{mine} a => {1} {mine} => {2}` => `{mine} a => {mine} =>`
  `a => {b => c} d`               => "a => d"
  `a => {b {c}} => d {e}`         => `a => {b {c}} => d {e}`
  "a => \{b\n} =>\n\{c}"          => "a => \{b\n} =>\n\{c}"
}

fn expect_kept(text: Str) {
  for prices in ["", "fuel = 2 F\ncrew pay = 3 × fuel\nname = 1"] {
    filled = sheet.fill(text, prices)
    expect without_answers(filled.text) == without_answers(text)
    expect sheet.fill(filled.text, prices) == filled
    expect not filled.text.contains("=> \{stale}")
  }
}

const scraps: List<Text> = [
  "\n", "\r\n", " =>\n", " => ", " = ", " ", "fuel", "crew pay", "divide ", " by ", " for crew",
  ", ", " for boat", "12", "1,500", " F", " kg", "%", " + ", " / ", "(", ")", ".", ":", "#", "é",
  "forty", "1) ", " equally among ", "crew owes ", "settle up",
]

const scraps_with_braces: List<Text> = [
  "\{",
  "}",
  `{mine}`,
  ` => {stale}`,
  "=>",
  "=",
  ">",
  "\t",
  " ",
  "\n",
  "fuel = 2",
  " + 1",
  "#",
]

test "whatever is typed is kept, and a second run changes nothing" (picks: List<u8>) {
  for from in [scraps, scraps_with_braces, scraps + scraps_with_braces] {
    expect_kept(picked_text(from, picks))
  }
}

// Drawn text seldom has a calculation that can be read, so this tries braces all around some.
test "the clerk's braces are kept wherever they stand on a line" {
  braces = ["", "\{", "}", `{mine}`, ` {a {b}}`, ` {a => b}`, " \{a\n}", "\u{a0}\{mine}"]
  calculation = each("", "Kayar", "fuel + 1 F", "ice = 2", "divide 9 F by 1 for a, 2 for b", "# a")
  for before in ["", `{mine}: `, "\{"] {
    for inside in braces {
      for after in braces {
        for old_answer in ["", ` {stale}`] {
          expect_kept("{before}{calculation}{inside} =>{old_answer}{after}\n")
        }
      }
    }
  }
}

// Which arrow is a line's marker depends on those before it, and mustn't change once it's answered.
test "a second run takes the same arrows for markers" {
  parts = [
    "",
    "8/1",
    "Kayar",
    "fuel + 1 F",
    "Kayar - Dakar",
    "ice = 2",
    " # a",
    ". Divide 9 F by 1 for crew",
    ", fuel = 3 F",
    ". Crew owes fuel",
    ": settle up",
  ]
  for first in parts {
    for second in parts {
      for third in parts {
        expect_kept("1. {first} =>{second} =>{third} =>\ncrew pay + fuel => each")
        expect_kept("{first}{second} =>{third} => paid\ncrew pay + fuel => each")
      }
    }
  }
}
