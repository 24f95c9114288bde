// Reads names and formulas from tokens.
import ./amount { Amount, Operator }
import ./formula { Formula, Name, Step }
import ./mistake { Mistake }
import ./numeral
import ./token { Token, key_at }
import ./units { Unit, Units }

// These words end a name. Others, such as "of", "at" and "per", may be part of one.
const reserved: List<Text> = ["equals", "plus", "minus", "times", "x", "divided", "multiplied"]

table operator_spelled(key: Str) -> Operator? {
  "+" or "plus"                    => :plus
  "-" or "−" or "–" or "minus"     => :minus
  "*" or "×" or "x" or "times" or "multiplied" or "at" or "of" => :times
  "/" or "÷" or "divided" or "per" => :over
  else                             => none
}

fn is_name_word(token: Token) -> Bool { token.kind == :word and not reserved.has(token.key) }

// A name begins with a word, and may go on with whole numbers too, as in "sale 2".
fn leading_name_size(tokens: [Token]) -> Size {
  first = tokens.first() else return 0
  if not is_name_word(first) or numeral.is_number_word(first.key) { return 0 }
  tokens.find_where(token => not is_name_word(token) and token.key.to_u64() is none)
    else tokens.size
}

// Returns none unless the tokens are one name. "The pump price" is the same as "pump price".
pub fn read_name(tokens: [Token]) -> Name? {
  words = if tokens.size > 1 and tokens[0].key == "the" { tokens[1..] } else { tokens }
  if words.is_empty() or leading_name_size(words) < words.size { return none }
  Name { text: words.map(word => word.text).join(" "), key: words.map(word => word.key).join(" ") }
}

pub fn read_formula(tokens: [Token]) -> Formula {
  var reader = Reader { rest: tokens }
  formula = reader.sum() catch TooDeep(_) { fail Mistake.too_deep }
  if not reader.rest.is_empty() { fail reader.expected("an operator such as + or ×") }
  formula
}

type Reader { rest: [Token] }

fn Reader.skip(edit self, count: Size) { @rest = @rest[count..] }

fn Reader.eat(edit self, key: Str) -> Bool {
  if key_at(@rest, 0) != key { return false }
  @skip(1)
  true
}

fn Reader.expected(self, wanted: Str) -> Mistake { expected(wanted, @rest) }

pub fn expected(wanted: Str, rest: [Token]) -> Mistake {
  :unexpected(wanted, rest.first().map(token => token.text))
}

fn Reader.eat_operator(edit self, allowed: [Operator]) -> Operator? {
  operator = try operator_spelled(key_at(@rest, 0))
  if not allowed.has(operator) { return none }
  @skip(
    if key_at(@rest, 0) is "divided" | "multiplied" and key_at(@rest, 1) == "by" { 2 } else { 1 }
  )
  operator
}

fn Reader.sum(edit self) -> Formula {
  first = @product()
  var steps = List<Step>()
  while @eat_operator([:plus, :minus]) is some(operator) {
    steps.push(Step { operator, operand: @product() })
  }

  if steps.is_empty() { first } else { :chain(first, steps) }
}

fn Reader.product(edit self) -> Formula {
  first = @operand()
  var steps = List<Step>()
  while @eat_operator([:times, :over]) is some(operator) {
    steps.push(Step { operator, operand: @operand() })
  }

  if steps.is_empty() { first } else { :chain(first, steps) }
}

fn Reader.operand(edit self) -> Formula {
  max_depth 200  // This keeps the stack from overflowing.

  if @eat_operator([:minus]) is not none { return :negated(@operand()) }

  is_rounded = key_at(@rest, 1) == "(" and @eat("round")
  if @eat("(") {
    inner = @sum()
    if not @eat(")") { fail @expected("a closing )") }
    return if is_rounded { :rounded(inner) } else { inner }
  }

  if numeral.leading_number(@rest) is some((number, size)) {
    if leading_misread_fraction(@rest) is some(text) { fail Mistake.bad_figure(text) }
    @skip(size)
    if @eat("%") or @eat("percent") { return :amount(Amount { number, kind: :percentage }) }
    return :amount(Amount { number, kind: :measure(@units()) })
  }

  size = leading_name_size(@rest)
  name = read_name(@rest[..size]) else fail @expected("a number or a name")
  @skip(size)
  :name(name)
}

// The clerk means half a percent by "1/2%", but it would be worked out as 1 divided by 2%.
fn leading_misread_fraction(tokens: [Token]) -> Text? {
  [top, slash, bottom, suffix, ..] = tokens else return none
  if top.kind != :figure or slash.key != "/" or bottom.kind != :figure { return none }
  if slash.follows_space or bottom.follows_space { return none }

  is_suffix = suffix.key is "%" | "percent"
    or numeral.is_scale(suffix.key)
    or Unit.spelled(suffix.key) is not none
  if is_suffix { "{top.text}/{bottom.text}" } else { none }
}

// Reads what follows a number, as in "francs per liter" or "crates of sardinella".
fn Reader.units(edit self) -> Units {
  unit = Unit.spelled(key_at(@rest, 0)) else return Units {}
  @skip(1)
  if unit == :franc { _ = @eat("cfa") }

  // Only one word is passed over, since more might be meant to count, as in "of ice less discount".
  if key_at(@rest, 0) == "of" and leading_name_size(@rest[1..]) > 0 { @skip(2) }

  if key_at(@rest, 0) is "per" | "/" and leading_rate_unit(@rest[1..]) is some(per) {
    @skip(2)
    return Units.of(unit).over(Units.of(per))
  }

  Units.of(unit)
}

// "/ crate" is a unit, but "/ crates" and "/ crate weight" divide by a name.
fn leading_rate_unit(tokens: [Token]) -> Unit? {
  begins_name = leading_name_size(tokens) > 1 and operator_spelled(key_at(tokens, 1)) is none
  if begins_name or key_at(tokens, 0).ends_with("s") { return none }
  Unit.spelled(key_at(tokens, 0))
}
