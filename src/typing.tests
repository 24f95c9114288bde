// The ways of typing a note that mean the same to its reader give the same answers.
import unicode
import ./helpers { answers, picked, picked_text }
import ./sheet

fn first_chars(count: Int) -> List<Char> {
  List.filled_by(count, code => u32(code)).filter_map(code => Char.of(code))
}

// Every space that Unicode has, but the one that ends a line.
const spaces: List<Char> = first_chars(0x3001).filter(c => c.is_space() and c != '\n')

// The hyphens and dashes of Unicode's general punctuation, from U+2010 to U+2015.
const dashes: List<Text> = first_chars(0x2016).filter(c => Int(c) >= 0x2010).map(c => "{c}")

const bullets: List<Text> = ["-", "*", "•", "1)", "25)", "1.", "250."] + dashes

fn spacing(picks: [u8]) -> Text { Text.from_chars(picks.map(pick => picked(spaces, pick))) }

test "a bullet changes no answer, however it's spaced" (indent: List<u8>, gap: u8, more: List<u8>) {
  items = [
    "ice = 5 F",
    "ice + 2 F =>",
    "- ice + 2 F =>",
    "– ice + 2 F =>",
    "divide ice by 4 for crew, 1 for boat => paid",
  ]
  for bullet in bullets {
    start = "{spacing(indent)}{bullet}{spacing([gap])}{spacing(more)}"
    expect answers(items.map(item => start + item).join("\n"), "ice = 9 F")
      == ["7 francs", "-3 francs", "-3 francs", "5 francs: 4 for crew, 1 for boat"]
  }
}

// Story that a label may be made of.
const label_words: List<Text> = [
  "Today", "We landed at 5", "5:30", "St. Louis", ".", ":", ",", "(", "-", "2)", "8/1/2027", "12.5",
  "100 F +", "we divide", "by", "for", "agreed shares", "crew pay", "é", "Receipt #12", "n°#7",
]

// Sound or broken, with a bare marker or with words after it.
const divisions: List<Text> = [
  "divide 100 001 F by agreed shares =>",
  "Divide 100 F by 2 for crew and 1 for boat. => paid",
  "divide 100 F by agred shares => paid",
  "divide 100 F equally among crew and boat => paid",
  "divide 100 F => paid",
  "divide proceeds = 900 F by agreed shares => paid",
  "divide later. Then: divide 100 F by agreed shares =>",
]

test "a bullet or a label before a division changes nobody's share" (picks: List<u8>, gap: u8) {
  prices = "agreed shares = 3 for crew, 1 for boat\ncrew pay = 7 F"
  label = picked_text(label_words, picks, " ")
  space = spacing([gap])
  starts = bullets.map(bullet => bullet + space)
    + ["{label}:", "{label}.{space}", "3. {label}: "]
    + ["Ibou owes 5 F. {label}: ", "{label}: Ibou owes 5 F. ", "Settle up: "]
  for division in divisions {
    expected = answers("{division}\ncrew pay =>", prices)
    expect expected.size == 2 and expected[1] != "7 francs"
    for start in starts {
      expect answers("{start}{division}\ncrew pay =>", prices) == expected
    }

    // No name is defined after an arrow, so there a division breaks at its equals sign.
    expect answers("Kayar, {label} => Dakar => home, {label}: {division}\ncrew pay =>", prices)
      == expected.map(answer => answer.replace(`before "by"`, `before "="`))
  }
}

// Sound or broken, with a bare marker or with words after it.
const other_instructions: List<Text> = [
  "Awa owes 700 F =>",
  "The crew owes crew pay. => for ice",
  "Awa owes 1,500 F => for rice",
  "settle up =>",
  "Settle  UP. => on the beach",
]

test "a bullet or a label changes no other instruction's answer" (picks: List<u8>, gap: u8) {
  label = picked_text(label_words, picks, " ")
  space = spacing([gap])
  starts = bullets.map(bullet => bullet + space)
    + ["{label}:", "{label}.{space}", "Kayar => Dakar, {label}: "]
  for line in other_instructions {
    expected = answers(line, "crew pay = 7 F")
    expect expected.size == 1

    // But a settlement refuses a stray "divide", even in its own label.
    refusal = "error: line 1 may be a division: give it a line and a marker of its own"
    for start in starts {
      found = answers(start + line, "crew pay = 7 F")
      if line.lower_ascii().starts_with("settle") and start.contains("we divide") {
        expect found == [refusal]
      } else {
        expect found == expected
      }
    }
  }
}

test "a bullet or a label before a division or a debt changes nobody's cash" (
  picks: List<u8>,
  gap: u8,
) {
  // A settlement refuses a stray "divide".
  words = label_words.filter(word => word != "we divide")
  label = picked_text(words, picks, " ")
  space = spacing([gap])
  starts = bullets.flat_map(bullet => [bullet + space, "{bullet}{space}{label}: "])
    + ["{label}:", "{label}.{space}", "Kayar => Dakar, {label}: "]
  for start in starts {
    text = """
      settle up =>
      {start}Divide 90 F by 2 for crew and 1 for boat => paid
      {start}Divide crew pay - 10 F equally among Awa => paid
      {start}Awa owes 20 F => for rice
      """
    expect answers(text, "crew pay = 7 F")[0]
      == "70 francs in cash: 10 for crew, 30 for boat, 30 for Awa (earned 50, still owes 0)"
  }
}

test "of the longer dashes, only the en dash is a minus sign" {
  for dash in dashes.filter(dash => dash != "–") {
    expect answers("5 {dash} 2 =>\n{dash}5 =>\n- {dash} 5 =>", "") == [
      "error: expected an operator such as + or × before \"{dash}\"",
      "error: expected a number or a name before \"{dash}\"",
      "error: expected a number or a name before \"{dash}\"",
    ]
  }
}

test "a dash with no space after it is a minus sign" (indent: List<u8>) {
  for dash in ["-", "–"] {
    expect answers("{spacing(indent)}{dash}5 F + 2 F =>", "") == ["-3 francs"]
  }
}

// Such as a soft hyphen, a direction mark or a byte order mark.
const invisibles: List<Char> = first_chars(0x1_0000).filter(c => unicode.is_default_ignorable(c))

const trip = `
  - Today: pump price = 1 050 F/L
  1) fuel equals forty-five liters times the pump price => paid by Awa
  - 12.5 kg × 4 500 F/kg =>
  -500 F + 200 F =>
  1,500 F =>
  Kayar - Dakar => by truck
  new ice price = 2 000 F per crate
  6 crates at ice price =>
  divide 100 001 F - fuel by 60% for crew and 40% for boat => # on Friday
  Bill #7: crew owes 5 F => for rice
  #8: crew pay = 1 F
  crew pay =>
  `

test "what can't be seen changes no answer" (pick: u16, count: u8) {
  prices = "pump price = 990 F/L\nice price = 1 500 F per crate"
  expected = answers(trip, prices)
  expect expected.size == 8

  unseen = "{picked(invisibles, pick)}".repeat(1 + Int(count) % 2)
  for (at, next) in unicode.char_indices(trip) {
    if next == '>' { continue }  // A marker is just its two characters.
    expect answers("{trip[..at]}{unseen}{trip[at..]}", prices) == expected
  }
}

const figures: List<Text> = ["1", "3", "12", "0.5", "2,5", "108 000"]

// All that may follow a figure as a part of its amount.
const suffixes: List<Text> = [
  "%", " %", " percent", " Percent", " thousand", " million F", "F", " francs", " FCFA", " kg",
  " kilos of ice", " L", " litres", " crate", " caisses", " F/kg", " kg per crate",
]

// Each has a _ where an amount may stand.
const settings: List<Text> = [
  "_",
  "-_",
  "_ × sales",
  "sales × _",
  "sales/_",
  "9 F/_",
  "2 + (_)",
  "round(_)",
  "dues = _",
  "divide _ by 1 for crew, 1 for boat",
  "divide sales by 1 for crew, _ for boat",
  "custom = _ for crew, 1 for boat",
]

fn answer_in(setting: Str, amount: Str) -> Text {
  answers("{setting.replace("_", amount)} =>", "sales = 400 000 F").join("")
}

// A reader takes "1/2 crate" for half a crate, and arithmetic takes it for 1 over 2 crates.
test "a fraction's bottom never takes a suffix for itself" (top: u8, bottom: u8, pick: u8) {
  (a, b) = (picked(figures, top), picked(figures, bottom))
  setting = picked(settings, pick)
  for suffix in suffixes {
    expect answer_in(setting, "{a}/{b}{suffix}")
      == "error: can't read {a}/{b}: write a number like 1 500 000 or 12.5"
  }
}

test "any other slash divides" (top: u8, bottom: u8, pick: u8, gap: u8) {
  (a, b) = (picked(figures, top), picked(figures, bottom))
  setting = picked(settings, pick)
  space = spacing([gap])
  expect answer_in(setting, "{a}/{b}") == answer_in(setting, "{a} ÷ {b}")
  for suffix in suffixes {
    for (left, right) in [
      ("{a}{space}", copy b),
      (copy a, "{space}{b}"),
      ("{a} F", copy b),
      ("{a}%", copy b),
      ("{a} million", copy b),
      ("({a})", copy b),
      ("one", copy b),
      (copy a, "two "),
    ] {
      expect answer_in(setting, "{left}/{right}{suffix}")
        == answer_in(setting, "{left} ÷ {right}{suffix}")
    }
  }
}

// "#" is followed by some of these.
const remark_scraps: List<Text> = [
  " Kayar",
  " => Dakar",
  "=>5",
  " pump price",
  " = 5",
  " + 1 F",
  ": divide 9 F by 1 for crew",
  " #",
  ".",
]

// Each begins a line, and the last line of the note shows what it defined or paid.
const line_starts: List<Text> = [
  "",
  "- ",
  "Kayar",
  "ice = 2 F",
  "ice = 2 F + 1 kg",
  "pump price × 2 L",
  "2. divide 9 F by 2 for crew, 1 for boat",
]

test "a remark's story changes no answer, and gets none" (picks: List<u8>) {
  prices = "pump price = 990 F/L\nice = 1 F\ncrew pay = 7 F"
  remark = "#" + picked_text(remark_scraps, picks)
  last_line = "\nice + crew pay + 1 L × pump price =>"
  for start in line_starts {
    for ending in ["", " =>", ` => {stale}`, ` => {stale} paid`] {
      plain = sheet.fill("{start} #{ending}{last_line}", prices)
      filled = sheet.fill("{start} {remark} => home{ending}{last_line}", prices)
      expect filled == sheet.Filled { ..plain, text: plain.text.replace("#", "{remark} => home") }
    }
  }
}

// Each has a _ where a number may stand in a label or in story.
const numbered_lines: List<Text> = [
  "Trip _: pump price = 5 F/L",
  "Trip _ pump price = 5 F/L",
  "Crew = 8, bill _. Today: pump price = 5 F/L",
  "bait = 5 F => bill _, pump price = 5 F/L",
  "Receipt _: Awa owes 5 F => for rice",
  "Receipt _ says Awa owes 5 F",
  "(_) Then divide 9 F equally among Awa",
  "Sale _. Divide 9 F equally among Awa => paid",
  "Truck _ => Dakar: divide 9 F equally among Awa => paid",
  "Kayar => _: Awa owes 5 F => for rice",
  "Kayar => Dakar, bill _: Awa owes 5 F => for rice",
  "Kayar => _",
  "Bill _: Awa owes 5 F # Ibou owes 6 F => no => ",
  "- - _: Awa owes 5 F => for rice",
]

const settling = "\n1 L × pump price =>\ndivide 50 F equally among Awa =>\nsettle up =>"

test "a # before a number changes no answer in a label or in story" (number: u16) {
  for line in numbered_lines {
    for start in [""] + bullets.map(bullet => "{bullet} ") {
      text = start + line + settling
      expect answers(text.replace("_", "#{number}"), "pump price = 9 F/L")
        == answers(text.replace("_", "{number}"), "pump price = 9 F/L")
    }
  }
}

test "a # that begins a line hides it, even before a number" (number: u16, indent: List<u8>) {
  expected = answers(settling, "pump price = 9 F/L")
  for line in numbered_lines.filter(line => not line.ends_with("=> ")) {
    for start in [""] + bullets.map(bullet => "{bullet} ") {
      remark = "{spacing(indent)}{start}#{number}: {line.replace("_", "#1")}"
      expect answers(remark + settling, "pump price = 9 F/L") == expected
    }
  }
}

test "a # before a number can't be read in a calculation" (number: u8) {
  for setting in settings {
    expect answer_in(setting, "9 F #{number}").starts_with("error: expected ")
  }
}

test "a date is story, unless it asks for an answer or has a space" (
  first: u16,
  second: (Bool, u16),
  more: List<(Bool, u16)>,
) {
  var date = "{first}"
  for (is_slash, number) in [second] + more {
    date.add("{if is_slash { "/" } else { "-" }}{number.zero_pad(2)}")
  }

  expected = answers("({date}) =>", "")
  expect expected.size == 1
  for start in [""] + bullets.map(bullet => "{bullet} ") {
    expect answers("{start}{date} => Dakar", "") == []
    expect answers("{start}{date} =>", "") == expected
    expect answers("{start}{date} => \{stale} Dakar", "") == expected
    for spaced in [
      date.replace("/", " /").replace("-", " -"),
      date.replace("/", "/ ").replace("-", "- "),
    ] {
      expect answers("{start}{spaced} => Dakar", "") == expected
    }
  }
}
