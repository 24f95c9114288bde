// The ways of typing a note that mean the same to its reader give the same answers.
import ./note
import ./sheet

// Every space that Unicode has, but the one that ends a line.
const spaces: List<Char> = List
  .filled_by(0x3001, code => Char.of(u32(code)) else 'a')
  .filter(c => c.is_space() and c != '\n')

const bullets: List<Text> = ["-", "*", "•", "–", "1)", "25)"]

fn answers(text: Str, prices: Str) -> List<Text> {
  note.cut(sheet.fill(text, prices).text)
    .filter(passage => not passage.old_answer.is_empty())
    .map(passage => passage.old_answer.trim())
}

fn spacing(picks: [u8]) -> Text {
  Text.from_chars(picks.map(pick => spaces[Int(pick) % spaces.size]))
}

test "a bullet changes no answer, however it's spaced" (indent: List<u8>, gap: u8, more: List<u8>) {
  items = [
    "ice = 5 F",
    "ice + 2 F =>",
    "- ice + 2 F =>",
    "– ice + 2 F =>",
    "divide ice by 4 for crew, 1 for boat => paid",
  ]
  for bullet in bullets {
    start = "{spacing(indent)}{bullet}{spacing([gap])}{spacing(more)}"
    expect answers(items.map(item => start + item).join("\n"), "ice = 9 F")
      == [`{7 francs}`, `{-3 francs}`, `{-3 francs}`, `{5 francs: 4 for crew, 1 for boat}`]
  }
}

test "a dash with no space after it is a minus sign" (indent: List<u8>) {
  for dash in ["-", "–"] {
    expect answers("{spacing(indent)}{dash}5 F + 2 F =>", "") == [`{-3 francs}`]
  }
}
