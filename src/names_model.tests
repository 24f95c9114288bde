// Generated notes, checked against a slow model of names: which line defines each, in the note or
// the price file, which are in doubt, and how errors spread. It shares nothing with the program.
import ./sheet

table Label | text: Str {
  fuel      | "fuel"
  ice       | "ice"
  sales     | "net sales"
  tax       | "tax"
  fuel_tax  | "fuel tax"
}

fn Label.has(self, part: Label) -> Bool {
  self == part or (self == :fuel_tax and part is :fuel | :tax)
}

table Measure | typed: Str | francs: Int | kilograms: Int {
  plain       | ""         | 0           | 0
  money       | " F"       | 1           | 0
  weight      | " kilos"   | 0           | 1
  price       | " F/kg"    | 1           | -1
}

type Digit = Int where 0 <= it <= 3
type Operand = figure(Digit, Measure) | label(Label)

type Sum =
  | just(Operand)
  | add(Operand, Operand)
  | subtract(Operand, Operand)
  | multiply(Operand, Operand)

// A bullet changes how a line is typed, and never what it means.
type Bullet = bare | dash | star | numbered(u64) | dotted(u64) | indented(u8)

data Line { bullet: Bullet = :bare, label: Label, sum: Sum }
type Lines = List<Line> where it.size <= 5

// What stands in the place of a line's name. A line that has `nothing` there leaves out its label,
// and has words after its arrow.
type Head = label | longer_name | no_name | remark | nothing

// How a line of the note is put, with what's typed before and after its label.
table Wording | before: Str        | after: Str | head: Head {
  named       | ""                 | ""         | :label
  after_colon | "On fuel: the "    | ""         | :label
  after_stop  | "No ice. "         | ""         | :label
  today_first | "Today the "       | ""         | :longer_name
  today_last  | ""                 | " today"   | :longer_name
  with_rice   | "Rice and "        | ""         | :longer_name
  with_place  | ""                 | " (Kayar)" | :no_name
  with_date   | "8 January, "      | ""         | :no_name
  after_arrow | "Kayar => Dakar: " | ""         | :no_name
  commented   | "# "               | ""         | :remark
  remarked    | ""                 | ""         | :nothing
}

// How the clerk goes on after a line's answer, with a label and another equals sign. The place of
// that sign's name may have the label in it, and may run back over the line's calculation.
table Sequel | before: Str       | after: Str       | has_label: Bool | has_sum: Bool {
  run_on     | " paid, and the " | " equals 2 F"    | true            | true
  labelled   | " paid. Today: "  | " (Kayar) = 2 F" | true            | false
  past_colon | " on "            | ": wind = none"  | false           | false
  past_stop  | " on "            | ". Wind = none"  | false           | false
  in_remark  | " paid # "        | " = 2 F"         | false           | false
}

data Entry { wording: Wording, line: Line, sequel: (Sequel, Label)? = none }
type Entries = List<Entry> where it.size <= 5

data Quantity { number: Int, francs: Int, kilograms: Int }

fn Operand.typed(self) -> Text {
  match self {
    :figure(digit, measure) => "{digit}{measure.typed}"
    :label(label) => label.text
  }
}

fn Bullet.typed(self) -> Text {
  match self {
    :bare => ""
    :dash => "- "
    :star => "* "
    :numbered(number) => "{number}) "
    :dotted(number) => "{number}. "
    :indented(number) => "\t0{number})  "
  }
}

fn Sum.typed(self) -> Text {
  match self {
    :just(a) => a.typed()
    :add(a, b) => "{a.typed()} plus {b.typed()}"
    :subtract(a, b) => "{a.typed()} - {b.typed()}"
    :multiply(a, b) => "{a.typed()} × {b.typed()}"
  }
}

fn Sum.uses(self, label: Label) -> Bool {
  match self {
    :just(a) => a == :label(label)
    :add(a, b) | :subtract(a, b) | :multiply(a, b) => a == :label(label) or b == :label(label)
  }
}

fn Line.typed(self) -> Text { "{@bullet.typed()}{@label.text} = {@sum.typed()}" }

// `answer` has its braces, or is empty.
fn Entry.typed(self, answer: Str) -> Text {
  (bullet, sum) = (@line.bullet.typed(), @line.sum.typed())
  rest = if @sequel is some((sequel, label)) {
    "{sequel.before}{label.text}{sequel.after}"
  } else {
    ""
  }

  if @wording == :remarked { return "{bullet}{sum} =>{answer} 5 F paid by Awa{rest}" }
  "{bullet}{@wording.before}{@line.label.text}{@wording.after} = {sum} =>{answer}{rest}"
}

fn Entry.has_in_sequel(self, label: Label) -> Bool {
  (sequel, own) = @sequel else return false
  (sequel.has_label and own.has(label))
    or (sequel.has_sum and Label.all.any(used => @line.sum.uses(used) and used.has(label)))
}

fn Entry.defines(self, label: Label) -> Bool { @wording.head == :label and @line.label == label }

fn named(lines: Lines) -> Entries { lines.map(line => Entry { wording: :named, line }) }

data Model { note: Entries, prices: Lines }

fn Model.definitions(self, label: Label) -> List<Line> {
  own = @note.filter(entry => entry.defines(label))
  if own.is_empty() {
    @prices.filter(line => line.label == label)
  } else {
    own.map(entry => entry.line)
  }
}

fn Model.is_story(self, entry: Entry) -> Bool {
  sum = entry.line.sum
  entry.wording == :remarked
    and (sum is :just(_)
      or Label.all.any(label => sum.uses(label) and @definitions(label).is_empty()))
}

fn Model.is_user(self, entry: Entry, label: Label) -> Bool {
  entry.line.sum.uses(label)
    and entry.wording.head is not :no_name | :remark
    and not @is_story(entry)
}

fn Model.is_used_elsewhere(self, at: Int) -> Bool {
  label = @note[at].line.label
  @note[at].defines(label)
    and ((@note[..at] + @note[at + 1..]).any(entry => @is_user(entry, label))
      or @prices.any(line => line.sum.uses(label)))
}

const first_advice = "put just that name before its equals sign"
const later_advice = "put that on a line of its own"

// The first line that puts a price in doubt, and what the clerk is told to do.
fn Model.doubt(self, label: Label) -> (Int, Text)? {
  if @note.any(entry => entry.defines(label)) or @definitions(label).is_empty() { return none }
  for at, entry in @note {
    if entry.wording.head == :remark { continue }
    if entry.line.sum.uses(label) and not @is_story(entry) { continue }

    has_head = entry.wording.head != :nothing
    if has_head and entry.line.label.has(label) and not @is_used_elsewhere(at) {
      return (at + 1, first_advice)
    }

    if entry.has_in_sequel(label) {
      return (at + 1, if has_head { later_advice } else { first_advice })
    }
  }

  none
}

// One for each price in doubt that a line uses.
fn Model.refusals(self, entry: Entry) -> List<Text> {
  Label.all.filter(label => @is_user(entry, label)).filter_map(label => {
    (line, advice) = try @doubt(label)
    some("error: line {line} may be setting \"{label.text}\": {advice}")
  })
}

// None stands for an error. There are five labels, so a deeper search is going in a circle.
fn Model.value(self, operand: Operand, depth: Int = 0) -> Quantity? {
  label = match operand {
    :figure(number, measure) => return Quantity {
      number,
      francs: measure.francs,
      kilograms: measure.kilograms,
    }
    :label(label) => label
  }

  if depth == 5 or @doubt(label) is not none { return none }

  [line] = @definitions(label) else return none
  @total(line.sum, depth + 1)
}

fn Model.total(self, sum: Sum, depth: Int = 0) -> Quantity? {
  match sum {
    :just(a) => @value(a, depth)
    :add(a, b) | :subtract(a, b) => {
      (left, right) = (try @value(a, depth), try @value(b, depth))
      if left.francs != right.francs or left.kilograms != right.kilograms { return none }
      sign = if sum is :add(_, _) { 1 } else { -1 }
      Quantity { ..left, number: left.number + sign * right.number }
    }
    :multiply(a, b) => {
      (left, right) = (try @value(a, depth), try @value(b, depth))
      (francs, kilograms) = (left.francs + right.francs, left.kilograms + right.kilograms)
      if not Measure.all.any(m => m.francs == francs and m.kilograms == kilograms) { return none }
      Quantity { number: left.number * right.number, francs, kilograms }
    }
  }
}

fn Quantity.expected(self) -> Text {
  francs = if @number == 1 { " franc" } else { " francs" }
  units = match (@francs, @kilograms) {
    (0, 0) => ""
    (0, _) => " kg"
    (_, 0) => francs
    else => "{francs} per kg"
  }

  "{@number}".with_commas().replace(",", " ") + units
}

fn Model.answer(self, entry: Entry) -> Quantity? {
  match entry.wording.head {
    :label => @value(:label(entry.line.label))
    :longer_name => {
      rivals = @note.count(
        other => other.wording == entry.wording and other.line.label == entry.line.label
      )
      if rivals == 1 { @total(entry.line.sum) } else { none }
    }
    :no_name | :remark => none
    :nothing => @total(entry.line.sum)
  }
}

fn expect_agreement(model: Model) {
  // A stale answer would make a marker of any arrow.
  typed =
    model.note.map(entry => entry.typed(if entry.wording == :remarked { "" } else { ` {stale}` }))
  prices = model.prices.map(line => line.typed()).join("\n")
  filled = sheet.fill(typed.map(line => "{line}\n").join(""), prices)
  expect sheet.fill(filled.text, prices) == filled

  lines = filled.text.lines()
  expect lines.size == model.note.size
  for at, entry in model.note {
    problem = filled.problems.first_where(problem => problem.line == at + 1)
    if model.is_story(entry) {
      expect lines[at] == typed[at]
    } else if model.answer(entry) is some(quantity) {
      expect lines[at] == entry.typed(" \{{quantity.expected()}}")
    } else {
      message = problem?.message else "nothing reported"
      expect message.starts_with("error: ")
      expect lines[at] == entry.typed(" \{{message}}")
      refusals = model.refusals(entry)
      expect if refusals.is_empty() {
        not message.starts_with("error: line")
      } else {
        refusals.has(message)
      }
    }

    expect (problem is not none) == lines[at].contains("error")
  }
}

test "any note agrees with the model" (note: Lines, prices: Lines) {
  expect_agreement(Model { note: named(note), prices })
}

// Generated notes are mostly errors, so this price file has a figure for every label.
fn full_prices(figures: [(Digit, Measure); 5]) -> Lines {
  Label.all.map(label => {
    (digit, measure) = figures[Int(label)]
    Line { label, sum: :just(:figure(digit, measure)) }
  })
}

test "a note over a full price file agrees with the model" (
  note: Lines,
  figures: [(Digit, Measure); 5],
) {
  expect_agreement(Model { note: named(note), prices: full_prices(figures) })
}

test "a note agrees with the model however its lines are worded" (
  model: Model,
  figures: [(Digit, Measure); 5],
) {
  expect_agreement(model)
  expect_agreement(Model { ..model, prices: full_prices(figures) })
}
