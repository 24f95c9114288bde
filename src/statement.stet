// Finds the calculations among the lines of a story.
import ./body { Body }
import ./formula { Name }
import ./grammar
import ./mistake { Mistake }
import ./note { Passage }
import ./punctuation { is_equals, split_at_equals, without_full_stop }
import ./reading { Reading }
import ./syntax
import ./token { Token }
import ./words

pub type Source = note | price_file

pub fn Source.place(self, line: Int) -> Text {
  match self {
    :note => "line {line}"
    :price_file => "line {line} of the price file"
  }
}

// A calculation that was found on a line. `name` is what it defines. If it has a marker,
// `answer_at` is the passage that its answer follows. One that `is_tentative` is story after all,
// unless every name in it is defined.
pub data Found<B> {
  source: Source,
  line: Int,
  name: Name?,
  body: B,
  answer_at: Size?,
  is_tentative: Bool,
}

pub fn Found.place(self) -> Text { @source.place(@line) }

pub type Statement = Found<Body>

// A statement that may still read two ways.
type Draft = Found<Reading>

// Whether a passage ends in a marker that has an old answer, or no words, after it.
pub fn asks_for_answer(passages: [Passage], at: Size) -> Bool {
  claim if passages[at].text.ends_with("=>") and not passages[at].old_answer.is_empty() { result }
  claim if passages[at].text.ends_with("=>")
      and words.after_arrow(passages.get(at + 1)?.text else "").tokens().is_empty() {
    result
  }

  passages[at].text.ends_with(note.marker)
    and (not passages[at].old_answer.is_empty()
      or words.after_arrow(passages.get(at + 1)?.text else "").tokens().is_empty())
}

// Each statement's answer goes after a marker on its own line, and no two share a marker.
pub spec fn are_in_place<B>(statements: [Found<B>], passages: [Passage]) -> Bool {
  every i, statement in statements {
    if statement.source == :note and statement.answer_at is some(at) {
      at < passages.size
        and passages[at].text.ends_with("=>")
        and statement.line == 1 + passages[..at].count(passage => passage.text.ends_with("\n"))
        and every j in 0..i {
          statements[j].source != :note or statements[j].answer_at != at
        }
    }
  }
}

// One of the note's statements is sure to be answered after this passage.
pub spec fn has_answer_at<B>(statements: [Found<B>], at: Int) -> Bool {
  any statement in statements {
    statement.source == :note
      and statement.answer_at is some(own)
      and own == at
      and not statement.is_tentative
  }
}

// The note's statements, and then the price file's.
pub fn read_all(passages: [Passage], price_file: [Passage]) -> List<Statement> {
  claim are_in_place(result, passages)
  claim every at in 0..passages.size {
    if asks_for_answer(passages, at) returns true { has_answer_at(result, at) }
  }

  decide_all(read_drafts(:note, passages) + read_drafts(:price_file, price_file))
}

fn decide_all(take drafts: List<Draft>) -> List<Statement> {
  claim result.size == (old drafts).size
  claim every at in 0..result.size { is_placed_as(result[at], (old drafts)[at]) }

  defined = deciding_keys(drafts)
  var statements = List<Statement>()
  statements.reserve(drafts.size)
  for done, draft in take drafts {
    invariant statements.size == done
    invariant every at in 0..done { is_placed_as(statements[at], (old drafts)[at]) }

    statements.push(decided(draft, defined))
  }

  statements
}

spec fn is_placed_as(statement: Statement, draft: Draft) -> Bool {
  statement.source == draft.source
    and statement.line == draft.line
    and statement.answer_at == draft.answer_at
    and statement.is_tentative == draft.is_tentative
}

// The keys of the names that are defined, as far as they can change how a line is read.
fn deciding_keys(drafts: [Draft]) -> Set<Text> {
  var keys = Set<Text>()
  for draft in drafts {
    if draft.name is some(name) and reading.is_deciding_name(name) { keys.add(name.key) }
  }

  keys
}

fn decided(take draft: Draft, defined: Set<Text>) -> Statement {
  Draft { source, line, name, body: undecided, answer_at, is_tentative } = take draft
  body = undecided.decide(used => defined.has(used.key))
  Statement { source, line, name, body, answer_at, is_tentative }
}

// Old answers are never read, so nothing can be worked out from a stale one.
fn read_drafts(source: Source, passages: [Passage]) -> List<Draft> {
  claim every statement in result { statement.source == source }
  claim are_in_place(result, passages)
  claim every at in 0..passages.size {
    if source == :note and asks_for_answer(passages, at) returns true { has_answer_at(result, at) }
  }

  var statements = List<Draft>(), line = 1, reader = LineReader {}
  for at, passage in passages {
    invariant line == 1 + passages[..at].count(done => done.text.ends_with("\n"))
    invariant every statement in statements {
      statement.source == source and if statement.answer_at is some(own) { own < at }
    }

    has_arrow = passage.text.ends_with(note.marker)
    is_asking = asks_for_answer(passages, at)
    if reader.read(passage.text, has_arrow, is_asking) is some((name, body)) {
      answer_at = if has_arrow { some(Size(at)) } else { none }
      is_tentative = not is_asking and name is none and body is :sure(:formula(_))
      statements.push(Draft { source, line, name, body, answer_at, is_tentative })
    }

    if passage.text.ends_with("\n") {
      line += 1
      reader = LineReader {}
    }
  }

  statements
}

// How far a line has been read.
type Progress =
  | unread
  | opening(List<Token>)  // These stand before its first arrow.
  | story                 // Its arrows so far were story, so an instruction may still follow.
  | instruction(Reading)
  | done

type LineReader { progress: Progress = :unread, is_in_remark: Bool = false }

// Reads a line's next passage, and returns the statement that ends there, if any.
fn LineReader.read(edit self, text: Str, has_arrow: Bool, is_asking: Bool) -> (Name?, Reading)? {
  claim if has_arrow and is_asking { result is not none }

  before_arrow = text.trim_suffix(note.marker)
  is_first = @progress is :unread
  own = if is_first { words.at_line_start(before_arrow) } else { words.after_arrow(before_arrow) }
  if is_first {
    var tokens = own.tokens()
    tokens.truncate(without_full_stop(tokens).size)
    @progress = :opening(tokens)
  } else if @progress is :story and has_arrow and not @is_in_remark {
    if grammar.instruction_after_story(own.tokens()) is some(body) {
      @progress = :instruction(body)
    }
  }

  // A calculation waits for the end of its remark's story, since its marker may come after that.
  @is_in_remark = @is_in_remark or own.has_remark
  if @is_in_remark and has_arrow and not is_asking { return none }

  found = match @progress {
    :opening(tokens) if tokens.is_empty() and @is_in_remark =>
      return refusal(:marked_remark, is_asking)
    :opening(tokens) => read_line(tokens, has_arrow, is_asking)
    :instruction(body) if has_arrow => some((none, body))
    else => refusal(:second_marker, is_asking)
  }

  if found is not none { @progress = :done } else if @progress is :opening(_) { @progress = :story }

  found
}

fn refusal(mistake: Mistake, is_asking: Bool) -> (Name?, Reading)? {
  if is_asking { (none, :sure(:unreadable(mistake))) } else { none }
}

// Returns none for story. An arrow with words after it, as in "Kayar => Dakar", isn't asking for an
// answer, and only counts as a marker after a definition, an instruction or a formula that joins
// amounts and isn't a date.
fn read_line(tokens: [Token], has_arrow: Bool, is_asking: Bool) -> (Name?, Reading)? {
  claim if has_arrow and is_asking { result is not none }

  if split_at_equals(tokens) is some((head, rest)) and syntax.read_name(head) is some(name) {
    body = grammar.read_body(rest)

    // As in "divide proceeds = 900 F by agreed shares", where the equals sign is in the division.
    division = if has_arrow { grammar.after_divide(tokens) } else { none }
    if division is some(divided)
        and divided.size > rest.size
        and body is :sure(:unreadable(mistake)) {
      return (some(name), :sure(:unreadable_division(mistake)))
    }

    return (some(name), body)
  }

  if not has_arrow { return none }
  if grammar.read_instruction(tokens) is some(body) { return (none, body) }

  if not is_asking {
    if is_date(tokens) { return none }
    formula = syntax.read_formula(tokens) catch _ { return none }
    return if formula.joins_amounts() { (none, :sure(:formula(formula))) } else { none }
  }

  if tokens.any(is_equals) { return refusal(:bad_name, is_asking) }
  (none, grammar.read_body(tokens))
}

// Figures joined by "/" or "-" with no spaces, as in "8/1/2027" or "5-6".
fn is_date(tokens: [Token]) -> Bool {
  for at, token in tokens {
    fits = if at % 2 == 0 { token.kind == :figure } else { token.key is "/" | "-" }
    if not fits or token.text.has(' ') or (at > 0 and token.follows_space) { return false }
  }

  tokens.size >= 3 and tokens.size % 2 == 1
}
