// Generated notes, checked against a slow model that shares nothing with the program.
import ./sheet

table Label | text: Str {
  fuel      | "fuel"
  ice       | "ice"
  sales     | "net sales"
  tax       | "tax"
}

table Measure | typed: Str | francs: Int | kilograms: Int {
  plain       | ""         | 0           | 0
  money       | " F"       | 1           | 0
  weight      | " kilos"   | 0           | 1
  price       | " F/kg"    | 1           | -1
}

type Digit = Int where 0 <= it <= 3
type Operand = figure(Digit, Measure) | label(Label)

type Sum =
  | just(Operand)
  | add(Operand, Operand)
  | subtract(Operand, Operand)
  | multiply(Operand, Operand)

// A bullet changes how a line is typed, and never what it means.
type Bullet = bare | dash | star | numbered(u64) | indented(u8)

data Line { bullet: Bullet = :bare, label: Label, sum: Sum }
type Lines = List<Line> where it.size <= 4

// How a line of the note is put. One that's `remarked` leaves out its label, and has words after
// its arrow.
type Wording = named | remarked
data Entry { wording: Wording, line: Line }
type Entries = List<Entry> where it.size <= 4

data Quantity { number: Int, francs: Int, kilograms: Int }

fn Operand.typed(self) -> Text {
  match self {
    :figure(digit, measure) => "{digit}{measure.typed}"
    :label(label) => label.text
  }
}

fn Bullet.typed(self) -> Text {
  match self {
    :bare => ""
    :dash => "- "
    :star => "* "
    :numbered(number) => "{number}) "
    :indented(number) => "\t0{number})  "
  }
}

fn Sum.typed(self) -> Text {
  match self {
    :just(a) => a.typed()
    :add(a, b) => "{a.typed()} plus {b.typed()}"
    :subtract(a, b) => "{a.typed()} - {b.typed()}"
    :multiply(a, b) => "{a.typed()} × {b.typed()}"
  }
}

fn Sum.uses(self, label: Label) -> Bool {
  match self {
    :just(a) => a == :label(label)
    :add(a, b) | :subtract(a, b) | :multiply(a, b) => a == :label(label) or b == :label(label)
  }
}

fn Line.typed(self) -> Text { "{@bullet.typed()}{@label.text} = {@sum.typed()}" }

// `answer` has its braces, or is empty.
fn Entry.typed(self, answer: Str) -> Text {
  match @wording {
    :named => "{@line.typed()} =>{answer}"
    :remarked => "{@line.bullet.typed()}{@line.sum.typed()} =>{answer} 5 F paid by Awa"
  }
}

fn named(lines: Lines) -> Entries { lines.map(line => Entry { wording: :named, line }) }

data Model { note: Entries, prices: Lines }

fn Model.definitions(self, label: Label) -> List<Line> {
  own = @note.filter(entry => entry.wording == :named and entry.line.label == label)
  if own.is_empty() {
    @prices.filter(line => line.label == label)
  } else {
    own.map(entry => entry.line)
  }
}

fn Model.is_story(self, entry: Entry) -> Bool {
  sum = entry.line.sum
  entry.wording == :remarked
    and (sum is :just(_)
      or Label.all.any(label => sum.uses(label) and @definitions(label).is_empty()))
}

// None stands for an error. There are four labels, so a deeper search is going in a circle.
fn Model.value(self, operand: Operand, depth: Int = 0) -> Quantity? {
  label = match operand {
    :figure(number, measure) => return Quantity {
      number,
      francs: measure.francs,
      kilograms: measure.kilograms,
    }
    :label(label) => label
  }

  if depth == 4 { return none }

  [line] = @definitions(label) else return none
  @total(line.sum, depth + 1)
}

fn Model.total(self, sum: Sum, depth: Int = 0) -> Quantity? {
  match sum {
    :just(a) => @value(a, depth)
    :add(a, b) | :subtract(a, b) => {
      (left, right) = (try @value(a, depth), try @value(b, depth))
      if left.francs != right.francs or left.kilograms != right.kilograms { return none }
      sign = if sum is :add(_, _) { 1 } else { -1 }
      Quantity { ..left, number: left.number + sign * right.number }
    }
    :multiply(a, b) => {
      (left, right) = (try @value(a, depth), try @value(b, depth))
      (francs, kilograms) = (left.francs + right.francs, left.kilograms + right.kilograms)
      if not Measure.all.any(m => m.francs == francs and m.kilograms == kilograms) { return none }
      Quantity { number: left.number * right.number, francs, kilograms }
    }
  }
}

fn Quantity.expected(self) -> Text {
  francs = if @number == 1 { " franc" } else { " francs" }
  units = match (@francs, @kilograms) {
    (0, 0) => ""
    (0, _) => " kg"
    (_, 0) => francs
    else => "{francs} per kg"
  }

  "{@number}".with_commas().replace(",", " ") + units
}

fn Model.answer(self, entry: Entry) -> Quantity? {
  match entry.wording {
    :named => @value(:label(entry.line.label))
    :remarked => @total(entry.line.sum)
  }
}

fn expect_agreement(model: Model) {
  // A stale answer would make a marker of any arrow.
  typed =
    model.note.map(entry => entry.typed(if entry.wording == :remarked { "" } else { ` {stale}` }))
  prices = model.prices.map(line => line.typed()).join("\n")
  filled = sheet.fill(typed.map(line => "{line}\n").join(""), prices)
  expect sheet.fill(filled.text, prices) == filled

  lines = filled.text.lines()
  expect lines.size == model.note.size
  for at, entry in model.note {
    problem = filled.problems.first_where(problem => problem.line == at + 1)
    if model.is_story(entry) {
      expect lines[at] == typed[at]
    } else if model.answer(entry) is some(quantity) {
      expect lines[at] == entry.typed(" \{{quantity.expected()}}")
    } else {
      message = problem?.message else "nothing reported"
      expect message.starts_with("error: ")
      expect lines[at] == entry.typed(" \{{message}}")
    }

    expect (problem is not none) == lines[at].contains("error")
  }
}

test "any note agrees with the model" (note: Lines, prices: Lines) {
  expect_agreement(Model { note: named(note), prices })
}

// Generated notes are mostly errors, so this price file has a figure for every label.
fn full_prices(figures: [(Digit, Measure); 4]) -> Lines {
  Label.all.map(label => {
    (digit, measure) = figures[Int(label)]
    Line { label, sum: :just(:figure(digit, measure)) }
  })
}

test "a note over a full price file agrees with the model" (
  note: Lines,
  figures: [(Digit, Measure); 4],
) {
  expect_agreement(Model { note: named(note), prices: full_prices(figures) })
}

test "a note agrees with the model however its lines are worded" (
  model: Model,
  figures: [(Digit, Measure); 4],
) {
  expect_agreement(model)
  expect_agreement(Model { ..model, prices: full_prices(figures) })
}

const scraps: List<Text> = [
  "\n", "\r\n", " =>\n", " => ", " = ", " ", "fuel", "crew pay", "divide ", " by ", " for crew",
  ", ", " for boat", "12", "1,500", " F", " kg", "%", " + ", " / ", "(", ")", ".", ":", "#", "é",
  "forty", "1) ",
]

// The clerk has typed no braces here, so whatever is between them is an answer.
fn without_answers(text: Str) -> Text {
  parts = text.split_text(" \{")
  parts[0] + parts[1..].map(part => part.cut('}').1 else panic("an answer is closed")).join("")
}

test "whatever is typed is kept, and a second run changes nothing" (picks: List<u8>) {
  text = picks.map(pick => scraps[Int(pick) % scraps.size]).join("")
  filled = sheet.fill(text, "")
  expect without_answers(filled.text) == text
  expect sheet.fill(filled.text, "") == filled
}
