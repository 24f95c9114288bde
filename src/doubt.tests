import ./helpers { last_answer, picked, picked_text }
import ./sheet

const price_file = `
  pump price = 990 F/L
  ice price = 1 500 F per crate
  Mbour tank = 60 L × Mbour pump price
  `

// The line of `text` that puts the pump price in doubt.
fn doubting_line(text: Str) -> Int? {
  answer = last_answer("{text}\npump price =>", price_file)
  rest = try answer.strip_prefix("error: line ")
  rest.cut(' ').0.to_int() else panic("a doubt names its line")
}

test doubting_line {
  "Calm.\r\nThe PUMP  PRICE today EQUALS 5."                 => 2
  "pump price (Kayar) = 5\npump price today = 5"             => 1
  "a) pump price = 5"                                        => 1
  "At 5:30 pump price = 5"                                   => 1
  "Today the pump price ="                                   => 1

  // Only whole words count, and only in the place of a name.
  "pump prices = 5\nfuel-pump price = 5\npump, price = 5"    => none
  "On the pump price: fuel = 5\nAsk the pump price. Oil = 5" => none
  "fuel # pump price = 5\n# Kayar => pump price = 5"         => none

  // A later sign's name runs back to a colon, a full stop or the sign before it.
  "fuel = 5, and the pump price = 6"                         => 1
  "a = b = c equals the pump price (Kayar) = 6"              => 1
  "a = 2 × Mbour pump price => paid, so b = 0"               => 1
  "a = pump = price = 6\na = 5, b = pump price"              => none
  "a = the pump price: b = 6\na = the pump price. b = 6"     => none
  "a = 5 => ok # pump price = 6"                             => none
  "a = 2 × pump price => ok. Today: pump price = 6"          => none
  "a = 5. Today: pump price = pump price + 1 F/L"            => 1

  // An arrow isn't an equals sign, and an old answer isn't the clerk's text.
  "The pump price rose => we rowed"                          => none
  "Kayar => Dakar: pump price = 5"                           => 1
  "The pump price rose. => crew = 5"                         => none
  "pump => price = 5"                                        => none
  `2 + 2 => {pump price equals}`                             => none

  // The line's own calculation uses the name.
  "new pump price = pump price + 1 F/L"                      => none
  "pump price (Kayar) = pump price + 1 F/L. => or so"        => none
  "40 L × pump price => paid, so the debt = 0"               => none
  "two - Pump  price => = 100 F/L"                           => none
  "pump price and ice price = ice price"                     => 1
  "new pump price = 5 F/L # not the pump price"              => 1
  "new pump price = 5 F/L => pump price"                     => 1
  "new pump price = 5 F/L, and not the pump price"           => 1
  "Kayar - pump price => today = 5"                          => 1

  // A division only excuses the signs after it.
  "pump price (Kayar) = 5. Divide pump price by a =>"        => 1
  "(wind) = 0, pump price = 5: divide pump price by a => ok" => 1
  "Calm.\nKayar => Dakar: pump price = 5. Divide pump price by a =>" => 2
  "(wind) = 0\ndivide pump price by a => paid, balance = 0"  => none
  "(wind) = 0. Divide pump price by a => paid, balance = 0"  => none
  "pump price (Kayar) = 2 × pump price => ok. Divide 9 F by a =>" => none

  // Another line uses the longer name.
  "new pump price × 2 => paid\nnew pump price = 5"           => none
  "Mbour pump price = 5 F/L"                                 => none
  "new pump price = new pump price + new pump price"         => 1
  "new pump price = 5\nnew pump price - Dakar => by truck"   => 1
  "new pump price = 5\n# new pump price =>"                  => 1
  "Mbour pump price = 5 F/L => and pump price = 6"           => 1
  "Kayar => Dakar: new pump price = 5\nnew pump price =>"    => 1
}

// A line is made of these, with the limit or the coin for each _.
const scraps: List<Text> = [
  "_ ", "Today the _ ", "_ (Kayar) ", "old _ ", "= 50% ", "= 5 F ", "equals ", "= old _ ", "= _ ",
  "Boats = 8", ". ", ": ", ", ", "- ", "# ", "=> ", "=> paid ", "× 2 ", "\n", "\nold _ × 2 =>\n",
]

// The settlement is the note's last line, so `own` and `prices` both begin on line 1.
fn settlement(own: Str, prices: Str) -> Text {
  last_answer("{own}\ndivide 91 F equally among Awa =>\nAwa owes 70 F =>\nsettle up =>", prices)
}

test "a limit or a coin is heeded just the same in either file" (picks: List<u8>, slip: u8) {
  drawn = picked_text(scraps, picks)
  for name in ["repayment limit", "smallest coin"] {
    for ending in ["", "{picked(scraps[..4], slip)}= 50%"] {
      lines = (drawn + ending).replace("_", name)
      (in_note, in_prices) = (settlement(lines, ""), settlement("", lines))

      expect in_prices.replace(" of the price file", "") == in_note
      if in_note.starts_with("error: line ") {
        expect in_prices.contains(" of the price file may be setting ")
      }
    }
  }
}

test "the note's doubt is named first, and a definition in either file ends the price file's" {
  (name, value) = each(("repayment limit", "50%"), ("smallest coin", "5 F"))
  (sound, slip) = ("{name} = {value}", each("Today the {name} = 1", "a = 8. Today: {name} = 1"))
  expect settlement("\n{slip}", slip) == settlement("\n{slip}", "")
  expect settlement(sound, slip) == settlement(sound, "")
  expect settlement("", "{slip}\n{sound}") == settlement(sound, "")
  expect sheet.fill("{name} =>", slip) == sheet.fill("{name} =>", "")
}
