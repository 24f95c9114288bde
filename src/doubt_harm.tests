// However the clerk words a new price, nobody is paid on the old one without a warning. These tests
// use no model.
import ./helpers { picked_text }
import ./sheet

// Anything may surround the name but a colon, a full stop or a remark, which would part it from its
// equals sign.
const fillers: List<Text> = [
  "Today",
  "the",
  "new",
  "(",
  ")",
  "Kayar",
  ",",
  "-",
  "*",
  "1)",
  "a)",
  "8",
  "bill #8",
  "1,500",
  "two",
  "times",
  "per liter",
  "in F/L",
  "divide",
  "by",
  "for",
  "=>",
  "?",
  "é",
  "\"",
  "\u{a0}",
]

fn filler(picks: [u8]) -> Text { picked_text(fillers, picks, " ") }

const old_prices = "pump price = 777 F/L\ncan = 1 L × pump price"

// Whether the line begins with a calculation that uses the price, as "2 × pump price => so = 5"
// does. By the owner's rule, such a line isn't setting it.
fn begins_by_using_price(line: Str) -> Bool {
  (calculation, some(_)) = line.cut_text("=>") else return false
  sheet.fill("new pump price = 1\n{calculation} => paid", old_prices).text
    .contains("may be setting")
}

fn expect_price_heeded(setting: Str, is_first: Bool) {
  sums =
    "1 L × pump price => paid\ncan =>\ndivide can by 1 for crew and 0 for boat =>\ncrew pay =>\n"
  filled = sheet.fill(if is_first { setting + sums } else { sums + setting }, old_prices)
  for line in filled.text.lines().filter(line => not line.contains("Pump")) {
    if begins_by_using_price(setting) {
      expect line.contains("\{777 francs")
    } else {
      expect line.contains("\{100 francs") or line.contains("may be setting")
    }
  }
}

test "however the clerk sets a price, nobody is paid on the old one" (
  before: List<u8>,
  after: List<u8>,
  is_in_words: Bool,
  is_first: Bool,
) {
  equals = if is_in_words { "equals" } else { "=" }
  expect_price_heeded("{filler(before)} Pump  price {filler(after)} {equals} 100 F/L\n", is_first)
}

// The last of these defines a name that another line uses.
const openings: List<Text> = [
  "Crew = 8. Today:",
  "Wind equals none,",
  "(Kayar) = 5,",
  "a = b = c,",
  "Kayar => Dakar = far,",
  "bait = 4 F =>",
  "Pump oil + 1 F =>\nPump oil = 4 F => paid,",
]

test "whatever other signs a price's line has, nobody is paid on the old price" (
  before: List<u8>,
  after: List<u8>,
  is_in_words: Bool,
  is_first: Bool,
) {
  equals = if is_in_words { "equals" } else { "=" }
  setting = "{filler(before)} Pump  price {filler(after)} {equals} 100 F/L"
  for opening in openings {
    for ending in ["", ". Sea = calm", " => ok, wind equals none"] {
      expect_price_heeded("{opening} {setting}{ending}\n", is_first)
    }
  }
}

// Each of these may follow a label.
const price_users: List<Text> = [
  "Divide 1 L × pump price by 1 for crew",
  "divide 9 F by 1 L × pump price / 1 F for crew and 1 for boat",
  "Ibou owes 1 L × pump price",
]

test "a label that sets a price is heeded by the rest of its line" (
  before: List<u8>,
  after: List<u8>,
) {
  // The comma keeps the label from being a calculation, whose arrow would take up the line.
  setting = "(Kayar), {filler(before)} pump price {filler(after)} = 100 F/L"
  for opening in ["", "2. ", "(Wind) = none, ", "Kayar => Dakar: "] {
    for user in price_users {
      for ending in ["", " paid", " paid, balance = 0"] {
        filled = sheet.fill("{opening}{setting}. {user} =>{ending}", old_prices)
        expect filled.text.contains("{user} => \{error: line 1 may be setting \"pump price\"")
      }
    }
  }
}

// Such a line is seldom drawn.
test "a line that begins by using a price leaves it as it is" {
  setting = "two - Pump  price => = 100 F/L\n"
  expect begins_by_using_price(setting)
  expect_price_heeded(setting, is_first: each(true, false))
}
