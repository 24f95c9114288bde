// Reads numbers as the clerk writes them.
import ./fraction { Fraction }
import ./mistake { Mistake }
import ./token { Token, key_at }

const decimal_marks = ascii_set(".,")

const below_twenty: List<Text> = [
  "zero", "one", "two", "three", "four", "five", "six", "seven", "eight", "nine", "ten", "eleven",
  "twelve", "thirteen", "fourteen", "fifteen", "sixteen", "seventeen", "eighteen", "nineteen",
]

const tens: List<Text> = [
  "twenty", "thirty", "forty", "fifty", "sixty", "seventy", "eighty", "ninety",
]

table Scale | factor: Int {
  million   | 1_000_000
  thousand  | 1000
}

// Reads the number that `tokens` begin with, in figures or in words, and returns it with the count
// of tokens that it took.
pub fn leading_number(tokens: [Token]) -> (Fraction, Int)? {
  first = try tokens.first()
  if first.kind != :figure {
    (number, size) = try leading_words(tokens)
    return (Fraction.whole(number), size)
  }

  number = read_figure(first.text)
  scale = Scale.from_name(key_at(tokens, 1)) else return (number, 1)
  (number.times(Fraction.whole(scale.factor)), 2)
}

pub fn is_scale(key: Str) -> Bool { Scale.from_name(key) is not none }

pub fn is_number_word(key: Str) -> Bool { word_value(key) is not none }

// The value of one word from "zero" to "ninety-nine".
fn word_value(key: Str) -> Int? {
  if below_twenty.find_where(word => word == key) is some(value) { return value }
  (before, after) = key.cut('-')
  value = 20 + 10 * try tens.find_where(word => word == before)
  ones = after else return value
  value + 1 + try below_twenty[1..10].find_where(word => word == ones)
}

// As in "two million forty thousand five hundred and six".
fn leading_words(tokens: [Token]) -> (Int, Int)? {
  var (group, size) = try hundreds(tokens, 0)
  var total = 0
  for scale in Scale.all {
    if key_at(tokens, size) != scale.name { continue }
    total += group * scale.factor
    (group, size) = hundreds(tokens, past_and(tokens, size + 1)) else return (total, size + 1)
  }

  (total + group, size)
}

// As in "fifteen hundred and six". Like `below_hundred`, it returns a value and the position after
// it.
fn hundreds(tokens: [Token], at: Int) -> (Int, Int)? {
  (first, end) = try below_hundred(tokens, at)
  if key_at(tokens, end) != "hundred" { return (first, end) }
  (rest, rest_end) = below_hundred(tokens, past_and(tokens, end + 1)) else (0, end + 1)
  (first * 100 + rest, rest_end)
}

fn below_hundred(tokens: [Token], at: Int) -> (Int, Int)? {
  if word_value("{key_at(tokens, at)}-{key_at(tokens, at + 1)}") is some(value) {
    return (value, at + 2)
  }

  (try word_value(key_at(tokens, at)), at + 1)
}

fn past_and(tokens: [Token], at: Int) -> Int {
  if key_at(tokens, at) == "and" { at + 1 } else { at }
}

// Thousands may be set apart by spaces, and decimals by a point or a comma.
fn read_figure(text: Str) -> Fraction {
  (whole, after_mark) = text.cut_in(decimal_marks)
  decimals = after_mark else ""
  groups = whole.split(' ').list()
  is_well_grouped =
    groups.size == 1 or (groups[0].size <= 3 and groups[1..].all(group => group.size == 3))
  if not is_well_grouped or not decimals.bytes.all(c => c.is_digit()) {
    fail Mistake.bad_figure(text)
  }

  // A guess between 1 500 and 1.5 could be wrong by a thousand times.
  digits = groups.join("")
  if decimals.size == 3 and not whole.starts_with("0") {
    // Both forms that the error offers have to be readable, and this is the longer.
    if Fraction.from_digits(digits, "{decimals}0") is none { fail Mistake.too_many_digits }
    fail Mistake.ambiguous_figure(digits.with_commas().replace(",", " "), decimals)
  }

  Fraction.from_digits(digits, decimals) else fail Mistake.too_many_digits
}
