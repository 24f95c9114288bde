// Generated notes, checked against a slow model that shares nothing with the program.
import ./sheet

table Label | text: Str {
  fuel      | "fuel"
  ice       | "ice"
  sales     | "net sales"
  tax       | "tax"
}

table Measure | typed: Str | francs: Int | kilograms: Int {
  plain       | ""         | 0           | 0
  money       | " F"       | 1           | 0
  weight      | " kilos"   | 0           | 1
  price       | " F/kg"    | 1           | -1
}

type Digit = Int where 0 <= it <= 3
type Operand = figure(Digit, Measure) | label(Label)

type Sum =
  | just(Operand)
  | add(Operand, Operand)
  | subtract(Operand, Operand)
  | multiply(Operand, Operand)

// A bullet changes how a line is typed, and never what it means.
type Bullet = bare | dash | star | numbered(u64) | indented(u8)

data Line { bullet: Bullet = :bare, label: Label, sum: Sum }
type Lines = List<Line> where it.size <= 4
data Quantity { number: Int, francs: Int, kilograms: Int }

fn Operand.typed(self) -> Text {
  match self {
    :figure(digit, measure) => "{digit}{measure.typed}"
    :label(label) => label.text
  }
}

fn Bullet.typed(self) -> Text {
  match self {
    :bare => ""
    :dash => "- "
    :star => "* "
    :numbered(number) => "{number}) "
    :indented(number) => "\t0{number})  "
  }
}

fn Line.typed(self) -> Text {
  sum = match @sum {
    :just(a) => a.typed()
    :add(a, b) => "{a.typed()} plus {b.typed()}"
    :subtract(a, b) => "{a.typed()} - {b.typed()}"
    :multiply(a, b) => "{a.typed()} × {b.typed()}"
  }

  "{@bullet.typed()}{@label.text} = {sum}"
}

data Model { note: Lines, prices: Lines }

// None stands for an error. There are four labels, so a deeper search is going in a circle.
fn Model.value(self, operand: Operand, depth: Int = 0) -> Quantity? {
  label = match operand {
    :figure(number, measure) => return Quantity {
      number,
      francs: measure.francs,
      kilograms: measure.kilograms,
    }
    :label(label) => label
  }

  if depth == 4 { return none }

  lines = if @note.any(line => line.label == label) { @note } else { @prices }
  [line] = lines.filter(line => line.label == label) else return none
  match line.sum {
    :just(a) => @value(a, depth + 1)
    :add(a, b) | :subtract(a, b) => {
      (left, right) = (try @value(a, depth + 1), try @value(b, depth + 1))
      if left.francs != right.francs or left.kilograms != right.kilograms { return none }
      sign = if line.sum is :add(_, _) { 1 } else { -1 }
      Quantity { ..left, number: left.number + sign * right.number }
    }
    :multiply(a, b) => {
      (left, right) = (try @value(a, depth + 1), try @value(b, depth + 1))
      (francs, kilograms) = (left.francs + right.francs, left.kilograms + right.kilograms)
      if not Measure.all.any(m => m.francs == francs and m.kilograms == kilograms) { return none }
      Quantity { number: left.number * right.number, francs, kilograms }
    }
  }
}

fn Quantity.expected(self) -> Text {
  francs = if @number == 1 { " franc" } else { " francs" }
  units = match (@francs, @kilograms) {
    (0, 0) => ""
    (0, _) => " kg"
    (_, 0) => francs
    else => "{francs} per kg"
  }

  "{@number}".with_commas().replace(",", " ") + units
}

fn expect_agreement(model: Model) {
  filled = sheet.fill(
    model.note.map(line => "{line.typed()} => \{stale}\n").join(""),
    model.prices.map(line => line.typed()).join("\n"),
  )
  lines = filled.text.lines()
  expect lines.size == model.note.size
  for at, line in model.note {
    if model.value(:label(line.label)) is some(quantity) {
      expect lines[at] == "{line.typed()} => \{{quantity.expected()}}"
    } else {
      expect lines[at].starts_with("{line.typed()} => \{error: ")
    }

    expect filled.problems.any(problem => problem.line == at + 1) == lines[at].contains("error")
  }
}

test "any note agrees with the model" (model: Model) { expect_agreement(model) }

// Generated notes are mostly errors, so this one has a figure in the price file for every label.
test "a note over a full price file agrees with the model" (
  note: Lines,
  figures: [(Digit, Measure); 4],
) {
  prices = Label.all.map(label => {
    (digit, measure) = figures[Int(label)]
    Line { label, sum: :just(:figure(digit, measure)) }
  })

  expect_agreement(Model { note, prices })
}

const scraps: List<Text> = [
  "\n", "\r\n", " =>\n", " => ", " = ", " ", "fuel", "crew pay", "divide ", " by ", " for crew",
  ", ", " for boat", "12", "1,500", " F", " kg", "%", " + ", " / ", "(", ")", ".", ":", "#", "é",
  "forty", "1) ",
]

// The clerk has typed no braces here, so whatever is between them is an answer.
fn without_answers(text: Str) -> Text {
  parts = text.split_text(" \{")
  parts[0] + parts[1..].map(part => part.cut('}').1 else panic("an answer is closed")).join("")
}

test "whatever is typed is kept, and a second run changes nothing" (picks: List<u8>) {
  text = picks.map(pick => scraps[Int(pick) % scraps.size]).join("")
  filled = sheet.fill(text, "")
  expect without_answers(filled.text) == text
  expect sheet.fill(filled.text, "") == filled
}
