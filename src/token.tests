fn keys(line: Str) -> Text { tokenize(line).map(token => token.key).join("|") }

test keys {
  ""                      => ""
  "Fuel=40L×990 F/L\r\n"  => "fuel|=|40|l|×|990|f|/|l"
  "1 500,25 kg, 3."       => "1 500,25|kg|,|3|."
  "1\u{a0}500\u{202f}000" => "1 500 000"
  "gas-oil - ice-2"       => "gas-oil|-|ice|-|2"
  "PÊCHE pe\u{302}che"    => "pêche|pêche"
  "prix d’essence"        => "prix|d'essence"
}
