// Finds the prices that a file may be setting, as "Today the pump price = …" may, though it doesn't
// define them.
import ./equation { Equation }
import ./limit_and_coin { settlement_names }
import ./mistake { Doubt }
import ./note { Passage }
import ./statement { Source, Statement }

// Returns the first line of `source` that raises each doubt, by the key of its name. `prices` has
// the keys that can be in doubt, and `statements` has the calculations of both files.
pub fn find(
  source: Source,
  passages: [Passage],
  statements: [Statement],
  prices: Set<Text>,
) -> Map<Text, Doubt> {
  var user_counts = Map<Text, Int>()
  for statement in statements {
    for key in Set.of(statement.body.names().map(name => name.key)) { user_counts.increment(key) }
    if statement.body is :settlement {
      for name in settlement_names { user_counts.increment(name.key) }
    }
  }

  word_counts = Set.of(prices.map(key => key.words().count()))
  var doubts = Map<Text, Doubt>()
  for equation in equation.read_all(source, passages, statements) {
    for at, head in equation.heads {
      is_first = at == 0
      if is_first and is_used_elsewhere(equation, user_counts) { continue }
      for key in phrases(head, word_counts) {
        if prices.has(key) and not is_excused(equation, at, key) and not doubts.has(key) {
          place = source.place(equation.line)
          doubts[key] = if is_first { :equation(place) } else { :later_sign(place) }
        }
      }
    }
  }

  doubts
}

// A line whose own calculation uses a name isn't setting it. But a label may set a price for the
// calculation that follows it, so that one only excuses the signs after it.
fn is_excused(equation: Equation, sign: Int, key: Str) -> Bool {
  equation.used.has(key)
    or (equation.marked is some(marked) and sign >= marked.signs_before and marked.keys.has(key))
}

// If another line uses the name that this one defines, the clerk meant it as a name of its own.
fn is_used_elsewhere(equation: Equation, user_counts: Map<Text, Int>) -> Bool {
  name = equation.heads[0]
  own_count = if equation.used.has(name) { 1 } else { 0 }
  equation.is_definition and user_counts.get(name) is some(count) and count > own_count
}

// Each run of whole words in `text` that has one of these lengths.
fn phrases(text: Str, word_counts: Set<Int>) -> List<Text> {
  words = text.words().list()
  var found = List<Text>()
  for count in word_counts {
    for end in count..=words.size { found.push(words[end - count..end].join(" ")) }
  }

  found
}
