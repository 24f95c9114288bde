// Finds the names that a line may be setting, as "Today the pump price = …" may, though it doesn't
// define them. All the rules on doubts are here.
import ./definitions { Definitions }
import ./equation { Equation }
import ./formula { Name }
import ./limit_and_coin { coin_name, limit_name, settlement_names }
import ./mistake { Doubt, Mistake }
import ./note { Passage }
import ./shares
import ./statement { Source, Statement }

// The first line that raises each doubt, by the key of its name.
type Raised = Map<Text, Doubt>

// `names` are the price file's names that are in doubt, for any line that uses them. `settlement`
// is the error of each settlement, if the limit or the coin is in doubt, even one that isn't
// defined.
pub type Doubts { names: Raised = Map(), pub readonly settlement: Mistake? = none }

pub fn Doubts.new(
  statements: [Statement],
  definitions: Definitions,
  passages: [Passage],
  price_file: [Passage],
) -> Doubts {
  price_file_keys = definitions.keys_from(:price_file, statements)
  default_keys = keys_left_to_default(statements, definitions)
  if price_file_keys.is_empty() and default_keys.is_empty() { return Doubts {} }

  search = Search { statements, definitions, user_counts: count_users(statements, definitions) }
  var names = search.raised_by(:note, passages, default_keys.union(price_file_keys))
  settlement = search.settlement_error(names, price_file, default_keys)

  // To any other line, a name that neither file defines is just unknown.
  names.retain((key, _) => price_file_keys.has(key))

  // A division's shares may be in doubt themselves, so this has to come last.
  if search.division_with_unknown_parties(names) is some(why) {
    for key in price_file_keys {
      if shares.is_pay_key(key) and not names.has(key) { names[key] = why }
    }
  }

  Doubts { names, settlement }
}

pub spec fn Doubts.has(self, key: Str) -> Bool { @names.has(key) }

// The error of a statement that uses these names, if one of them is in doubt.
pub fn Doubts.error_for(self, statement: Statement, used: [Name]) -> Mistake? {
  claim (result is not none)
    == ((statement.body is :settlement and @settlement is not none)
      or any name in used { @has(name.key) })

  if statement.body is :settlement and @settlement is not none { return @settlement }
  first_error(used, @names)
}

fn first_error(used: [Name], raised: Raised) -> Mistake? {
  claim (result is not none) == any name in used { raised.has(name.key) }

  for name in used {
    if raised.get(name.key) is some(why) { return :in_doubt(name.text, why) }
  }

  none
}

// Without the limit or the coin, a settlement would quietly fall back on a default.
fn keys_left_to_default(statements: [Statement], definitions: Definitions) -> Set<Text> {
  if not statements.any(statement => statement.body is :settlement) { return Set() }
  Set.of(settlement_names.map(name => name.key).filter(key => not definitions.has(key)))
}

// How many calculations use each name, by its key.
fn count_users(statements: [Statement], definitions: Definitions) -> Map<Text, Int> {
  var counts = Map<Text, Int>()
  for statement in statements {
    if definitions.is_story(statement) { continue }
    used = if statement.body is :settlement { settlement_names } else { statement.body.names() }
    for key in Set.of(used.map(name => name.key)) { counts.increment(key) }
  }

  counts
}

type Search { statements: [Statement], definitions: read Definitions, user_counts: Map<Text, Int> }

// A settlement tells of one doubt, and the note's comes first. The price file can only raise one
// about a name that's left to its default.
fn Search.settlement_error(
  self,
  by_note: Raised,
  price_file: [Passage],
  default_keys: Set<Text>,
) -> Mistake? {
  claim (result is not none) == any name in [limit_name, coin_name] {
    by_note.has(name.key) or @raised_by(:price_file, price_file, default_keys).has(name.key)
  }

  first_error(settlement_names, by_note)
    else first_error(settlement_names, @raised_by(:price_file, price_file, default_keys))
}

// The note's first such division, which may be meant to pay anyone.
fn Search.division_with_unknown_parties(self, raised: Raised) -> Doubt? {
  for statement in @statements {
    if statement.source != :note { continue }
    _ = @parties(statement, raised) catch mistake {
      return Doubt { place: statement.place(), cause: :division(mistake.message()) }
    }
  }

  none
}

fn Search.parties(self, statement: Statement, raised: Raised) -> List<Name> {
  if statement.body is :division(_, :named(name)) and first_error([name], raised) is some(mistake) {
    fail mistake
  }

  @definitions.parties_paid(statement, @statements)
}

// The doubts that the equals signs of one file raise about the names that have these keys.
fn Search.raised_by(self, source: Source, passages: [Passage], keys: Set<Text>) -> Raised {
  var raised = Raised()
  if keys.is_empty() { return raised }

  word_counts = Set.of(keys.map(key => key.words().count()))
  for equation in equation.read_all(source, passages, @statements, @definitions) {
    for sign, head in equation.heads {
      is_first = sign == 0
      if is_first and @is_used_elsewhere(equation) { continue }
      for key in phrases(head, word_counts) {
        if keys.has(key) and not is_excused(equation, sign, key) and not raised.has(key) {
          place = source.place(equation.line)
          raised[key] = Doubt { place, cause: if is_first { :first_sign } else { :later_sign } }
        }
      }
    }
  }

  raised
}

// If another line uses the name that this one defines, the clerk meant it as a name of its own.
fn Search.is_used_elsewhere(self, equation: Equation) -> Bool {
  name = equation.heads[0]
  own_count = if equation.used.has(name) { 1 } else { 0 }
  equation.is_definition and @user_counts.get(name) is some(count) and count > own_count
}

// A line whose own calculation uses a name isn't setting it. But a label may set a price for the
// calculation that follows it, so that one only excuses the signs after it.
fn is_excused(equation: Equation, sign: Int, key: Str) -> Bool {
  equation.used.has(key)
    or (equation.marked is some(marked) and sign >= marked.signs_before and marked.keys.has(key))
}

// Each run of whole words in `text` that has one of these lengths.
fn phrases(text: Str, word_counts: Set<Int>) -> List<Text> {
  words = text.words().list()
  var found = List<Text>()
  for count in word_counts {
    for end in count..=words.size { found.push(words[end - count..end].join(" ")) }
  }

  found
}
