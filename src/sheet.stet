// Fills in a whole note: follows its names, works out each line, and words the answers.
import ./amount { Amount }
import ./formula { Name }
import ./mistake { Mistake }
import ./note { Answer }
import ./solver { Outcome }
import ./statement { Statement }

pub data Problem { line: Int, message: Text }

pub data Filled { text: Text, problems: List<Problem> }

pub fn fill(text: Str, prices: Str) -> Filled {
  passages = note.cut(text)
  sheet =
    Sheet(statement.read_all(:note, passages) + statement.read_all(:price_file, note.cut(prices)))
  outcomes = sheet.solve()

  var answers = List<Answer?>.filled(passages.size, none), problems = List<Problem>()
  for at, statement in sheet.statements {
    if statement.source != :note { continue }
    answer = sheet.answer(at, outcomes)
    if statement.answer_at is some(passage) { answers[passage] = Answer(answer) }
    if is_reported(statement, outcomes[at]) {
      problems.push(Problem { line: statement.line, message: answer })
    }
  }

  Filled { text: note.join(passages, answers), problems }
}

// A line without a marker has no place for its error, but the clerk still has to hear of it, unless
// the line may well be story, as "Weather = rough" is.
fn is_reported(statement: Statement, outcome: Outcome<Amount>) -> Bool {
  is_marked = statement.answer_at is not none
  match outcome {
    :worked_out(_) => false
    :wrong(mistake) => is_marked or not mistake.may_be_story()
    :circular(_) => true
    :blocked(_) => is_marked
  }
}

// `definitions` has, for the key of each name, the statements that define it.
type Sheet { statements: List<Statement>, definitions: Map<Text, List<Size>> }

// The note's statements have to come first. A name that they define hides the price file's.
fn Sheet.new(take statements: List<Statement>) -> Sheet {
  var definitions = Map<Text, List<Size>>()
  for at, statement in statements {
    name = statement.name else continue
    edit found = definitions.get_or_insert(name.key, [])
    if found.is_empty() or statements[found[0]].source == statement.source { found.push(at) }
  }

  Sheet { statements, definitions }
}

fn Sheet.look_up(self, name: Name) -> Size {
  found = @definitions.get(name.key) else fail Mistake.unknown_name(name.text)
  if found is [first, second, ..] {
    fail Mistake.defined_twice(name.text, @place(first), @place(second))
  }

  found[0]
}

fn Sheet.place(self, at: Size) -> Text {
  match @statements[at].source {
    :note => "line {@statements[at].line}"
    :price_file => "line {@statements[at].line} of the price file"
  }
}

fn Sheet.names_used(self, at: Size) -> List<Name> {
  match @statements[at].body {
    :formula(formula) => formula.names()
    :unreadable(_) => []
  }
}

// The definition of each name that a statement uses.
fn Sheet.needs(self, at: Size) -> List<Size> { @names_used(at).map(name => @look_up(name)) }

fn Sheet.solve(self) -> List<Outcome<Amount>> {
  // A name that can't be looked up is reported by `work_out`, which meets the same mistake.
  needs = List.filled_by(@statements.size, at => @needs(at) catch _ { List<Size>() })
  solver.solve<Amount>(needs, (at, outcomes) => @work_out(at, outcomes))
}

fn Sheet.work_out(self, at: Size, outcomes: [Outcome<Amount>]) -> Amount {
  needs = @needs(at)
  var known = Map<Text, Amount>()
  for index, name in @names_used(at) {
    :worked_out(amount) = outcomes[needs[index]] else panic("what's needed is worked out first")
    known[name.key] = amount
  }

  // Neither of two rival definitions gets an answer.
  if @statements[at].name is some(name) { _ = @look_up(name) }

  match @statements[at].body {
    :formula(formula) => formula.work_out(known)
    :unreadable(mistake) => fail mistake
  }
}

fn Sheet.answer(self, at: Size, outcomes: [Outcome<Amount>]) -> Text {
  match outcomes[at] {
    :worked_out(amount) => amount.written()
    :wrong(_) | :circular(_) => "error: {@fault(at, outcomes[at])}"
    :blocked(origin) => "error: depends on {@place(origin)}: {@fault(origin, outcomes[origin])}"
  }
}

fn Sheet.fault(self, at: Size, outcome: Outcome<Amount>) -> Text {
  match outcome {
    :wrong(mistake) => mistake.message()
    :circular(through) => "circular definition: \"{@names_used(at)[through].text}\" needs itself"
    :worked_out(_) | :blocked(_) => panic("an error begins at a line that's wrong or circular")
  }
}
