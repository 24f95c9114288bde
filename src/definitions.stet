// Finds the statements that define each name, in the note or else in the price file.
import ./formula { Name }
import ./mistake { Mistake }
import ./shares
import ./statement { Source, Statement }

// For the key of each name, the positions of its statements, which are all in one file. A method's
// `statements` are those that it was made from.
pub type Definitions { by_key: Map<Text, List<Size>> }

pub fn Definitions.new(statements: [Statement]) -> Definitions {
  var definitions = Definitions { by_key: Map() }
  for at, statement in statements {
    if statement.name is some(name) { definitions.add(name.key, at, statements) }
  }

  // A division defines its parties' pay. They may be in a list of shares that has a name, so this
  // has to come second.
  paid = statements.map(one => definitions.parties_paid(one, statements) catch _ { List<Name>() })
  for at, parties in paid {
    for key in Set.of(parties.map(shares.pay_key)) { definitions.add(key, at, statements) }
  }

  definitions
}

// A name that the note defines hides the price file's.
fn Definitions.add(edit self, key: Str, at: Size, statements: [Statement]) {
  edit found = @by_key.get_or_insert(key, [])
  if found.first() is some(first) and statements[first].source != statements[at].source {
    if statements[at].source == :price_file { return }
    found.clear()
  }

  found.push(at)
}

pub fn Definitions.has(self, key: Str) -> Bool { @by_key.has(key) }

pub spec fn Definitions.get(self, key: Str) -> List<Size>? { @by_key.get(key) }

// Returns the position of a name's one definition.
pub fn Definitions.look_up(self, name: Name, statements: [Statement]) -> Size {
  found = @by_key.get(name.key) else fail Mistake.unknown_name(name.text)
  if found is [first, second, ..] {
    fail Mistake.defined_twice(name.text, statements[first].place(), statements[second].place())
  }

  found[0]
}

// The keys of the names whose definitions come from `source`.
pub fn Definitions.keys_from(self, source: Source, statements: [Statement]) -> Set<Text> {
  var keys = Set<Text>()
  for key, found in @by_key {
    if statements[found[0]].source == source { keys.add(key) }
  }

  keys
}

// Fails for a division whose parties can't be found.
pub fn Definitions.parties_paid(self, statement: Statement, statements: [Statement]) -> List<Name> {
  match statement.body {
    :division(_, :listed(terms)) => terms.map(term => term.party)
    :division(_, :named(name)) => {
      :shares(terms) =
        statements[@look_up(name, statements)].body else fail Mistake.not_shares(name.text)
      terms.map(term => term.party)
    }
    :unreadable_division(mistake) => fail mistake
    :formula(_) | :shares(_) | :unreadable(_) => []
    :debt(_, _) | :unreadable_debt(_) | :settlement => []
  }
}

// "Kayar - Dakar => by truck" reads as a calculation, and only its names show that it isn't one.
pub fn Definitions.is_story(self, statement: Statement) -> Bool {
  statement.is_tentative and statement.body.names().any(name => not @has(name.key))
}
