// Describes each line that has an equals sign, even one that's story, for doubt.stet to judge.
import ./body { Body }
import ./definitions { Definitions }
import ./formula { Name }
import ./grammar
import ./note { Passage }
import ./punctuation { is_equals, split_at_equals, without_full_stop }
import ./statement { Source, Statement }
import ./token { Token }
import ./words

// For each equals sign, `heads` has the keys of what stands in the place of its name, with spaces
// between them. If the line `is_definition`, the first of them is the key of the name that it
// defines. `used` has the keys of the names in the calculation that follows the first sign.
pub data Equation {
  line: Int,
  heads: List<Text>,
  is_definition: Bool,
  used: Set<Text>,
  marked: MarkedUse? = none,
}

// The keys of the names in a calculation that has a marker and defines nothing, and how many of its
// line's equals signs stand before it.
pub data MarkedUse { keys: Set<Text>, signs_before: Int }

// `passages` are those of `source`, and `statements` has what was read from them.
pub fn read_all(
  source: Source,
  passages: [Passage],
  statements: [Statement],
  definitions: Definitions,
) -> List<Equation> {
  var first_on_line = Map<Int, Size>()
  for at, statement in reverse statements {
    if statement.source == source and not definitions.is_story(statement) {
      first_on_line[statement.line] = at
    }
  }

  var equations = List<Equation>()
  for index, text in note.own_text(passages).lines() {
    line = index + 1
    at = first_on_line.get(line)
    if at is some(found) and statements[found].name is some(name) {
      body = statements[found].body
      heads = heads_of_definition(text, name, body)
      equations.push(Equation { line, heads, is_definition: true, used: keys(body.names()) })
      continue
    }

    tokens = words.whole_line_tokens(text)
    (_, right_side) = split_at_equals(tokens) else continue
    equations.push(Equation {
      line,
      heads: heads_in(tokens),
      is_definition: false,
      used: keys(names_in(right_side)),
      marked: at.map(found => marked_use(statements[found], passages)),
    })
  }

  equations
}

fn heads_of_definition(line: Str, name: Name, body: Body) -> List<Text> {
  var heads: List<Text> = [name.key]

  // A body that can be read has no equals sign, so most lines needn't be read a second time.
  after_arrow = line.cut_text(note.marker).1 else ""
  if body is :unreadable(_) | :unreadable_division(_) or not after_arrow.is_blank() {
    heads.extend(heads_in(words.whole_line_tokens(line))[1..])
  }

  heads
}

fn heads_in(tokens: [Token]) -> List<Text> {
  var heads = List<Text>(), rest = tokens
  while split_at_equals(rest) is some((head, after)) {
    heads.push(head.map(token => token.key).join(" "))
    rest = after
  }

  heads
}

// `tokens` follow the first equals sign of a line that isn't a definition. If they read two ways,
// they're taken for a formula.
fn names_in(tokens: [Token]) -> List<Name> {
  end = tokens.find_where(token => token.key == words.arrow) else tokens.size
  grammar.read_body(without_full_stop(tokens[..end])).decide(_ => true).names()
}

fn marked_use(statement: Statement, passages: [Passage]) -> MarkedUse {
  end = statement.answer_at else panic("a statement that defines nothing has a marker")
  line_above = passages[..end].find_last_where(passage => passage.text.ends_with("\n"))
  start = if line_above is some(at) { at + 1 } else { 0 }
  signs_before = words.whole_line_tokens(note.own_text(passages[start..=end])).count(is_equals)
  MarkedUse { keys: keys(statement.body.names()), signs_before }
}

fn keys(names: [Name]) -> Set<Text> { Set.of(names.map(name => name.key)) }
