// Finds the calculations among the lines of a story.
import ./amount { Amount }
import ./formula { Formula, Name }
import ./fraction { Fraction }
import ./mistake { Mistake }
import ./note { Passage }
import ./numeral
import ./syntax
import ./token { Token, key_at }
import ./units { Units }
import ./words

pub const limit_name = Name { text: "repayment limit", key: "repayment limit" }
pub const coin_name = Name { text: "smallest coin", key: "smallest coin" }

// A settlement uses these names, though they aren't written there, and needn't be defined.
pub const settlement_names: List<Name> = [limit_name, coin_name]

pub type Source = note | price_file

pub fn Source.place(self, line: Int) -> Text {
  match self {
    :note => "line {line}"
    :price_file => "line {line} of the price file"
  }
}

// One entry in a list of shares, as in "60% for the crew".
pub data Term { size: Formula, party: Name }

pub type Terms = listed(List<Term>) | named(Name)

pub type Body =
  | formula(Formula)
  | shares(List<Term>)
  | formula_or_shares(Formula, List<Term>)  // "hands for crew and 1 for boat" may be one name.
  | division(amount: Formula, by: Terms)
  | unreadable_division(Mistake)
  | debt(debtor: Name, amount: Formula)
  | unreadable_debt(Mistake)
  | formula_or_debt(Formula, Body)  // "Ibou owes" may be a name, or the start of one.
  | settlement
  | unreadable(Mistake)

// The names that are written in it.
pub fn Body.names(self) -> List<Name> {
  match self {
    :formula(formula) | :formula_or_shares(formula, _) | :formula_or_debt(formula, _) =>
      formula.names()
    :shares(terms) => terms.flat_map(term => term.size.names())
    :division(amount, :listed(terms)) => amount.names() + terms.flat_map(term => term.size.names())
    :division(amount, :named(name)) => amount.names() + [name]
    :debt(_, amount) => amount.names()
    :settlement | :unreadable_division(_) | :unreadable_debt(_) | :unreadable(_) => []
  }
}

// The formula that it works out or divides, if any.
pub fn Body.amount(self) -> read Formula? {
  match self {
    :formula(formula) | :formula_or_shares(formula, _) | :formula_or_debt(formula, _) => formula
    :division(amount, _) | :debt(_, amount) => amount
    :shares(_) | :settlement => none
    :unreadable_division(_) | :unreadable_debt(_) | :unreadable(_) => none
  }
}

// `name` is what it defines. If it has a marker, `answer_at` is the passage that its answer
// follows. One that `is_tentative` is story after all, unless every name in it is defined.
pub data Statement {
  source: Source,
  line: Int,
  name: Name?,
  body: Body,
  answer_at: Size?,
  is_tentative: Bool = false,
}

// Whether a passage ends in a marker that has an old answer, or no words, after it.
pub fn asks_for_answer(passages: [Passage], at: Size) -> Bool {
  claim if passages[at].text.ends_with("=>") and not passages[at].old_answer.is_empty() { result }
  claim if passages[at].text.ends_with("=>")
      and words.after_arrow(passages.get(at + 1)?.text else "").tokens().is_empty() {
    result
  }

  passages[at].text.ends_with(note.marker)
    and (not passages[at].old_answer.is_empty()
      or words.after_arrow(passages.get(at + 1)?.text else "").tokens().is_empty())
}

// Each statement's answer goes after a marker on its own line, and no two share a marker.
pub spec fn are_in_place(statements: [Statement], passages: [Passage]) -> Bool {
  every i, statement in statements {
    if statement.source == :note and statement.answer_at is some(at) {
      at < passages.size
        and passages[at].text.ends_with("=>")
        and statement.line == 1 + passages[..at].count(passage => passage.text.ends_with("\n"))
        and every j in 0..i {
          statements[j].source != :note or statements[j].answer_at != at
        }
    }
  }
}

// One of the note's statements is sure to be answered after this passage.
pub spec fn has_answer_at(statements: [Statement], at: Int) -> Bool {
  any statement in statements {
    statement.source == :note
      and statement.answer_at is some(own)
      and own == at
      and not statement.is_tentative
  }
}

// Old answers are never read, so nothing can be worked out from a stale one.
pub fn read_all(source: Source, passages: [Passage]) -> List<Statement> {
  claim every statement in result { statement.source == source }
  claim are_in_place(result, passages)
  claim every at in 0..passages.size {
    if source == :note and asks_for_answer(passages, at) returns true { has_answer_at(result, at) }
  }

  var statements = List<Statement>(), line = 1, reader = LineReader {}
  for at, passage in passages {
    invariant line == 1 + passages[..at].count(done => done.text.ends_with("\n"))
    invariant every statement in statements {
      statement.source == source and if statement.answer_at is some(own) { own < at }
    }

    has_arrow = passage.text.ends_with(note.marker)
    is_asking = asks_for_answer(passages, at)
    if reader.read(passage.text, has_arrow, is_asking) is some((name, body)) {
      answer_at = if has_arrow { some(Size(at)) } else { none }
      is_tentative = not is_asking and name is none and body is :formula(_)
      statements.push(Statement { source, line, name, body, answer_at, is_tentative })
    }

    if passage.text.ends_with("\n") {
      line += 1
      reader = LineReader {}
    }
  }

  statements
}

// How far a line has been read.
type Progress =
  | unread
  | opening(List<Token>)  // These stand before its first arrow.
  | story                 // Its arrows so far were story, so an instruction may still follow.
  | instruction(Body)
  | done

type LineReader { progress: Progress = :unread, is_in_remark: Bool = false }

// Reads a line's next passage, and returns the statement that ends there, if any.
fn LineReader.read(edit self, text: Str, has_arrow: Bool, is_asking: Bool) -> (Name?, Body)? {
  claim if has_arrow and is_asking { result is not none }

  before_arrow = text.trim_suffix(note.marker)
  is_first = @progress is :unread
  own = if is_first { words.at_line_start(before_arrow) } else { words.after_arrow(before_arrow) }
  if is_first {
    var tokens = own.tokens()
    tokens.truncate(without_full_stop(tokens).size)
    @progress = :opening(tokens)
  } else if @progress is :story and has_arrow and not @is_in_remark {
    if instruction_after_story(own.tokens()) is some(body) { @progress = :instruction(body) }
  }

  // A calculation waits for the end of its remark's story, since its marker may come after that.
  @is_in_remark = @is_in_remark or own.has_remark
  if @is_in_remark and has_arrow and not is_asking { return none }

  found = match @progress {
    :opening(tokens) if tokens.is_empty() and @is_in_remark =>
      return refusal(:marked_remark, is_asking)
    :opening(tokens) => read_line(tokens, has_arrow, is_asking)
    :instruction(body) if has_arrow => some((none, body))
    else => refusal(:second_marker, is_asking)
  }

  if found is not none { @progress = :done } else if @progress is :opening(_) { @progress = :story }

  found
}

fn refusal(mistake: Mistake, is_asking: Bool) -> (Name?, Body)? {
  if is_asking { (none, :unreadable(mistake)) } else { none }
}

// A line with an equals sign, even one that's story. `head` has the keys of what stands in the
// place of its name, with spaces between them, and `later_heads` has the same for each later sign.
// `used` has the keys of the names in the calculation that follows its first sign.
pub data Equation {
  line: Int,
  head: Text,
  later_heads: List<Text>,
  is_definition: Bool,
  used: Set<Text>,
  marked: MarkedUse? = none,
}

// The keys of the names in a calculation that has a marker and defines nothing, and how many of its
// line's equals signs stand before it.
pub data MarkedUse { keys: Set<Text>, signs_before: Int }

// `passages` are those of `source`, and `statements` has what was read from them.
pub fn read_equations(
  source: Source,
  passages: [Passage],
  statements: [Statement],
) -> List<Equation> {
  var first_on_line = Map<Int, Size>()
  for at, statement in reverse statements {
    if statement.source == source { first_on_line[statement.line] = at }
  }

  var equations = List<Equation>()
  for index, text in own_text(passages).lines() {
    line = index + 1
    at = first_on_line.get(line)
    if at is some(found) and statements[found].name is some(name) {
      later_heads = heads_after_definition(text, statements[found].body)
      equations.push(Equation {
        line,
        head: name.key,
        later_heads,
        is_definition: true,
        used: keys(statements[found].body.names()),
      })
    } else if split_at_equals(words.whole_line_tokens(text)) is some((head, rest)) {
      equations.push(Equation {
        line,
        head: joined_keys(head),
        later_heads: heads_in(rest),
        is_definition: false,
        used: keys(read_right_side(rest).names()),
        marked: at.map(found => marked_use(statements[found], passages)),
      })
    }
  }

  equations
}

fn marked_use(statement: Statement, passages: [Passage]) -> MarkedUse {
  end = statement.answer_at else panic("a statement that defines nothing has a marker")
  line_above = passages[..end].find_last_where(passage => passage.text.ends_with("\n"))
  start = if line_above is some(at) { at + 1 } else { 0 }
  signs_before = words.whole_line_tokens(own_text(passages[start..=end])).count(is_equals)
  MarkedUse { keys: keys(statement.body.names()), signs_before }
}

fn own_text(passages: [Passage]) -> Text { passages.map(passage => passage.text).join("") }

fn keys(names: [Name]) -> Set<Text> { Set.of(names.map(name => name.key)) }

fn heads_after_definition(line: Str, body: Body) -> List<Text> {
  // A body that can be read has no equals sign, so most lines needn't be read a second time.
  after_arrow = line.cut_text(note.marker).1 else ""
  if body is not :unreadable(_) | :unreadable_division(_) and after_arrow.is_blank() { return [] }
  copy heads_in(words.whole_line_tokens(line))[1..]
}

// Reads what follows the first equals sign of a line that isn't a definition.
fn read_right_side(tokens: [Token]) -> Body {
  end = tokens.find_where(token => token.key == words.arrow) else tokens.size
  read_body(without_full_stop(tokens[..end]))
}

// What stands in the place of a name, before each equals sign.
fn heads_in(tokens: [Token]) -> List<Text> {
  var heads = List<Text>(), rest = tokens
  while split_at_equals(rest) is some((head, after)) {
    heads.push(joined_keys(head))
    rest = after
  }

  heads
}

fn joined_keys(tokens: [Token]) -> Text { tokens.map(token => token.key).join(" ") }

fn without_full_stop(tokens: [Token]) -> [Token] {
  if key_at(tokens, tokens.size - 1) == "." { tokens[..tokens.size - 1] } else { tokens }
}

// Returns none for story. An arrow with words after it, as in "Kayar => Dakar", isn't asking for an
// answer, and only counts as a marker after a definition, an instruction or a formula that joins
// amounts and isn't a date.
fn read_line(tokens: [Token], has_arrow: Bool, is_asking: Bool) -> (Name?, Body)? {
  claim if has_arrow and is_asking { result is not none }

  if split_at_equals(tokens) is some((head, rest)) and syntax.read_name(head) is some(name) {
    body = read_body(rest)

    // As in "divide proceeds = 900 F by agreed shares", where the equals sign is in the division.
    division = if has_arrow { after_divide(tokens) } else { none }
    if division is some(divided) and divided.size > rest.size and body is :unreadable(mistake) {
      return (some(name), :unreadable_division(mistake))
    }

    return (some(name), body)
  }

  if not has_arrow { return none }
  if read_instruction(tokens) is some(body) { return (none, body) }

  if not is_asking {
    if is_date(tokens) { return none }
    formula = syntax.read_formula(tokens) catch _ { return none }
    return if formula.joins_amounts() { (none, :formula(formula)) } else { none }
  }

  (none, if tokens.any(is_equals) { :unreadable(:bad_name) } else { read_body(tokens) })
}

// Figures joined by "/" or "-" with no spaces, as in "8/1/2027" or "5-6".
fn is_date(tokens: [Token]) -> Bool {
  for at, token in tokens {
    fits = if at % 2 == 0 { token.kind == :figure } else { token.key is "/" | "-" }
    if not fits or token.text.has(' ') or (at > 0 and token.follows_space) { return false }
  }

  tokens.size >= 3 and tokens.size % 2 == 1
}

fn is_equals(token: Token) -> Bool { token.key is "=" | "equals" }

// Story may lead up to a name or an instruction, if it ends with one of these. It can't lead up to
// any other calculation, or "100 000 F : 5" would be 5.
fn ends_lead_in(token: Token) -> Bool { token.key is ":" | "." }

fn without_lead_in(tokens: [Token]) -> [Token] {
  if tokens.find_last_where(ends_lead_in) is some(end) { tokens[end + 1..] } else { tokens }
}

// An instruction is a division, a debt or a settlement. A division is tried first, so that no label
// can hide one.
fn read_instruction(tokens: [Token]) -> Body? {
  if after_divide(tokens) is some(rest) { return division_body(rest) }
  sentence = without_lead_in(tokens)
  if sentence is [first, second] and first.key == "settle" and second.key == "up" {
    return :settlement
  }

  debt = try read_debt(sentence)
  Body.formula_or_debt(syntax.read_formula(tokens), debt) catch _ { debt }
}

// As in "Ibou owes 5 L × pump price".
fn read_debt(tokens: [Token]) -> Body? {
  at = try tokens.find_where(is_owes)
  debtor = try syntax.read_name(tokens[..at])
  rest = tokens[at + 1..]
  if rest.is_empty() { return none }
  Body.debt(debtor, syntax.read_formula(rest)) catch mistake { :unreadable_debt(mistake) }
}

fn is_owes(token: Token) -> Bool { token.key == "owes" }

fn is_divide(token: Token) -> Bool { token.key == "divide" }

// The mistake of the note's first line with an "owes" that isn't a debt's own, or a "divide" that
// begins no division.
pub fn find_stray_word(passages: [Passage], statements: [Statement]) -> Mistake? {
  var debt_lines = Set<Int>(), division_lines = Set<Int>()
  for statement in statements {
    if statement.source != :note { continue }
    if statement.body is :debt(_, _) | :unreadable_debt(_) {
      debt_lines.add(statement.line)
    } else if statement.body is :division(_, _) | :unreadable_division(_) {
      division_lines.add(statement.line)
    }
  }

  for index, text in own_text(passages).lines() {
    line = index + 1
    tokens = words.whole_line_tokens(text)
    debts = if debt_lines.has(line) { 1 } else { 0 }
    divisions = if division_lines.has(line) { 1 } else { 0 }
    if tokens.count(is_owes) > debts { return :may_be_debt(line) }
    if tokens.count(is_divide) > divisions { return :may_be_division(line) }
  }

  none
}

// Returns what follows the first "divide" that can begin a division.
fn after_divide(tokens: [Token]) -> [Token]? {
  for at, token in tokens {
    if is_divide(token) and (at == 0 or ends_lead_in(tokens[at - 1])) { return tokens[at + 1..] }
  }

  none
}

// `tokens` follow an arrow that's story, so an instruction among them needs a lead-in.
fn instruction_after_story(tokens: [Token]) -> Body? {
  lead_in = try tokens.find_where(ends_lead_in)
  read_instruction(without_full_stop(tokens[lead_in..]))
}

// Returns what stands in the place of a name, and what follows its equals sign.
fn split_at_equals(tokens: [Token]) -> ([Token], [Token])? {
  equals = try tokens.find_where(is_equals)
  (without_lead_in(tokens[..equals]), tokens[equals + 1..])
}

// A definition that can't be read still defines its name, so that a line which uses it shows an
// error, and doesn't quietly get its amount from somewhere else.
fn read_body(tokens: [Token]) -> Body {
  // A name may have "for" in it too, as in "food for crew", so a formula is tried first.
  may_be_list = tokens.count(token => token.key == "for") >= 2
  formula = syntax.read_formula(tokens) catch mistake {
    if not may_be_list { return :unreadable(mistake) }
    return Body.shares(read_terms(tokens)) catch in_list { :unreadable(in_list) }
  }

  if not may_be_list { return :formula(formula) }
  terms = read_terms(tokens) catch _ { return :formula(formula) }
  :formula_or_shares(formula, terms)
}

fn division_body(tokens: [Token]) -> Body {
  read_division(tokens) catch mistake { :unreadable_division(mistake) }
}

// Reads what follows "divide", as in "the proceeds by the agreed shares".
fn read_division(tokens: [Token]) -> Body {
  for at, token in tokens {
    if token.key == "equally" and key_at(tokens, at + 1) == "among" {
      amount = syntax.read_formula(tokens[..at])
      return :division(amount, :listed(read_equal_terms(tokens[at + 2..])))
    }

    if token.key != "by" or key_at(tokens, at - 1) is "divided" | "multiplied" { continue }
    amount = syntax.read_formula(tokens[..at])
    rest = tokens[at + 1..]
    is_list = rest.count(each_token => each_token.key == "for") >= 2
    if not is_list and syntax.read_name(rest) is some(name) {
      return :division(amount, :named(name))
    }

    return :division(amount, :listed(read_terms(rest)))
  }

  fail Mistake.bad_division
}

// As in "3 shares for the crew, 1 for the boat and 1 for the engine".
fn read_terms(tokens: [Token]) -> List<Term> {
  var terms = List<Term>(), rest = tokens
  loop {
    // The size may have an "and" of its own, as in "one hundred and five", but the party may not.
    first_for = rest.find_where(token => token.key == "for") else fail Mistake.bad_list
    length = rest[first_for..].find_where(is_joiner) else {
      terms.push(read_term(rest))
      return terms
    }

    end = first_for + length
    terms.push(read_term(rest[..end]))
    rest = after_joiner(rest[end..])
  }
}

fn is_joiner(token: Token) -> Bool { token.key is "," | "and" }

// `tokens` begin with a comma, an "and" or both.
fn after_joiner(tokens: [Token]) -> [Token] {
  tokens[if tokens[0].key == "," and key_at(tokens, 1) == "and" { 2 } else { 1 }..]
}

// As in "Ibou, Cheikh and Lamine", who get 1 each.
fn read_equal_terms(tokens: [Token]) -> List<Term> {
  // In "Ibou 2 for Cheikh", a share would be taken for more of a party's name.
  if tokens.any(token => token.key == "for") { fail Mistake.bad_parties }

  size = Formula.amount(Amount { number: Fraction.whole(1), kind: :measure(Units {}) })
  var terms = List<Term>(), rest = tokens
  loop {
    end = rest.find_where(is_joiner) else rest.size
    terms.push(Term { size, party: syntax.read_name(rest[..end]) else fail Mistake.bad_parties })
    if end == rest.size { return terms }
    rest = after_joiner(rest[end..])
  }
}

fn read_term(tokens: [Token]) -> Term {
  at = tokens.find_where(token => token.key == "for") else panic("a term has a `for`")
  party = syntax.read_name(tokens[at + 1..]) else fail Mistake.bad_list

  // With a comma missing, the next share would be taken for more of this party's name.
  if tokens[at + 1..].any(token => token.key == "for") { fail Mistake.bad_list }

  has_noun = key_at(tokens, at - 1) is "share" | "shares" | "part" | "parts"
    and numeral.leading_number(tokens) is some((_, size))
    and size == at - 1
  Term { size: syntax.read_formula(tokens[..if has_noun { at - 1 } else { at }]), party }
}
