// A division never costs a party money that it only subtracts, however its amount is put together.
import ./helpers { answers }

// Each is put around the amount so far, which stands for its _.
table Layer      | typed: Str                 | has_minus: Bool {
  plus           | "(_) + 8 F"                | false
  added          | "8 F - 4 F plus (_)"       | false
  less           | "(_) - 4 F"                | false
  negative_added | "-4 F + (_)"               | false
  part           | "50% of (_)"               | false
  part_left      | "(_) × (100% - 50%)"       | false
  halved         | "(_) / 2"                  | false
  rounded        | "round(_)"                 | false
  subtracted     | "900 F - (_)"              | true
  in_words       | "900 F minus (_) plus 4 F" | true
  part_taken     | "900 F – 50% of (_)"       | true
  negated        | "−(_) + 900 F"             | true
  negative_part  | "-50% of (_) + 900 F"      | true
  negative_times | "900 F + (_) × -1"         | true
  negative_rate  | "(-1 / 2) × (_) + 900 F"   | true
}

// Where a layer is written: inside the next one, or under a name of its own.
type Home = brackets | note | price_file | price_file_division

type Layers = List<(Layer, Home)> where it.size <= 4

// The answers of a division of the layers around `boat pay`, and of the settlement.
fn answers_around(layers: Layers) -> (Text, Text) {
  var amount = "boat pay", definitions = "", prices = ""
  for at, (layer, home) in layers {
    amount = layer.typed.replace("_", amount)
    name = "step {at} pay"
    match home {
      :brackets => continue
      :note => definitions.add("{name} = {amount}\n")
      :price_file => prices.add("{name} = {amount}\n")
      :price_file_division => prices.add("divide round({amount}) equally among step {at} =>\n")
    }

    amount = name
  }

  text = """
    divide round(({amount}) / 100) equally among Awa =>
    settle up =>
    divide 640 F equally among boat =>
    {definitions}
    """
  found = answers(text, prices)
  (found[0], found[1])
}

test "a pay that's under any minus is never divided, and any other pay is" (layers: Layers) {
  (division, settlement) = answers_around(layers)
  expect division.ends_with(" for Awa")
  if layers.any(((layer, _)) => layer.has_minus) {
    expect settlement == "error: line 1 subtracts a pay: write its amount without that pay"
  } else {
    francs = division.cut(' ').0.to_int() else panic("it begins with its total")
    expect settlement.contains(" {640 - francs} for boat")
  }
}
