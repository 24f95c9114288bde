// README.md shows what the program really prints.
import ./helpers { expect_filled }
import ./sheet

const readme: Str = embed "../README.md"
const example_trip: Str = embed "../examples/trip.txt"
const example_prices: Str = embed "../examples/prices.txt"

fn indented(text: Str) -> Text {
  text.lines().map(line => if line.is_empty() { "\n" } else { "    {line}\n" }).join("")
}

test "the first example has the whole price file and the whole filled note" {
  expect readme.contains(indented(example_prices))
  expect readme.contains(indented(sheet.fill(example_trip, example_prices).text))
}

test "each settlement that's shown runs by itself" {
  (_, some(section)) = readme.cut_text("## Settling up") else panic("it has that section")
  notes = section.split_text("\n\n").filter(paragraph => paragraph.starts_with("    "))
  expect notes.size == 3
  for filled in notes { expect_filled(filled) }
}
