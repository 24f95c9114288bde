// Finds the calculations among the lines of a story.
import ./formula { Formula, Name }
import ./mistake { Mistake }
import ./note { Passage }
import ./syntax
import ./token { Token }

const bullets: List<Text> = ["- ", "* ", "• ", "– "]

pub type Source = note | price_file

pub type Body = formula(Formula) | unreadable(Mistake)

// `name` is what it defines. If it has a marker, `answer_at` is the passage that its answer
// follows.
pub data Statement { source: Source, line: Int, name: Name?, body: Body, answer_at: Size? }

// Old answers are never read, so nothing can be worked out from a stale one.
pub fn read_all(source: Source, passages: [Passage]) -> List<Statement> {
  var statements = List<Statement>(), line = 1, begins_line = true
  for at, passage in passages {
    has_arrow = passage.text.ends_with(note.marker)
    is_asking = has_arrow
      and (not passage.old_answer.is_empty() or (passages.get(at + 1)?.text else "").is_blank())
    answer_at = if has_arrow { some(Size(at)) } else { none }

    if begins_line {
      if read_line(line_tokens(passage.text), is_asking) is some((name, body)) {
        statements.push(Statement { source, line, name, body, answer_at })
      }
    } else if is_asking {
      statements.push(Statement {
        source,
        line,
        name: none,
        body: :unreadable(:second_marker),
        answer_at,
      })
    }

    begins_line = passage.text.ends_with("\n")
    if begins_line { line += 1 }
  }

  statements
}

// Leaves out a list's bullet, the marker, and the full stop of a sentence.
fn line_tokens(text: Str) -> List<Token> {
  var line = text.trim_prefix("\u{feff}").trim_start().trim_suffix(note.marker)
  for bullet in bullets { line = line.trim_prefix(bullet) }

  var tokens = token.tokenize(line)
  if tokens.last() is some(last) and last.key == "." { _ = tokens.pop() }
  tokens
}

// Returns none for story. An arrow with words after it, as in "Kayar => Dakar", isn't asking for an
// answer, and only counts as a marker after a definition.
fn read_line(tokens: [Token], is_asking: Bool) -> (Name?, Body)? {
  if split_definition(tokens) is some((name, rest)) { return (some(name), read_body(rest)) }
  if not is_asking { return none }
  (none, if tokens.any(is_equals) { :unreadable(:bad_name) } else { read_body(tokens) })
}

fn is_equals(token: Token) -> Bool { token.key is "=" | "equals" }

// Story may lead up to the name, if it ends with a colon or a full stop.
fn split_definition(tokens: [Token]) -> (Name, [Token])? {
  equals = try tokens.find_where(is_equals)
  lead_in = tokens[..equals].find_last_where(token => token.key is ":" | ".")
  start = if lead_in is some(end) { end + 1 } else { 0 }
  (try syntax.read_name(tokens[start..equals]), tokens[equals + 1..])
}

// A definition that can't be read still defines its name, so that a line which uses it shows an
// error, and doesn't quietly get its amount from somewhere else.
fn read_body(tokens: [Token]) -> Body {
  Body.formula(syntax.read_formula(tokens)) catch mistake { :unreadable(mistake) }
}
