// Turns outcomes into the answers that go in the note, and the problems that go on the terminal.
part of sheet

// The answer that follows each passage, if any.
fn Sheet.answers(self, passages: [Passage], outcomes: [Outcome<Value>]) -> List<Answer?> {
  proved require statement.are_in_place(@statements, passages)
  claim result.size == passages.size

  // Each line's marker gets the answer for that line's own outcome, and there's no other answer.
  claim every at, statement in @statements {
    if @is_answered(statement) and statement.answer_at is some(passage) {
      result[passage] is some(answer) and answer == @answer(at, outcomes)
    }
  }

  claim every passage, answer in result {
    answer is none
      or any statement in @statements { @is_answered(statement) and statement.answer_at == passage }
  }

  claim every passage, answer in result {
    if statement.has_answer_at(@statements, passage) { answer is not none }
  }

  var answers = List<Answer?>.filled(passages.size, none)
  for at, statement in @statements {
    if @is_answered(statement) and statement.answer_at is some(passage) {
      answers[passage] = Answer(@answer(at, outcomes))
    }
  }

  answers
}

fn Sheet.problems(self, outcomes: [Outcome<Value>]) -> List<Problem> {
  require outcomes.size == @statements.size

  // Each error that's to be reported is listed, in the words of its answer, and nothing else is.
  claim every at, statement in @statements {
    if @is_answered(statement) and is_reported(statement, outcomes[at]) {
      result.has(Problem { line: statement.line, message: @answer(at, outcomes) })
    }
  }

  claim every problem in result {
    any at, statement in @statements {
      @is_answered(statement)
        and is_reported(statement, outcomes[at])
        and problem == Problem { line: statement.line, message: @answer(at, outcomes) }
    }
  }

  var problems = List<Problem>()
  for at, statement in @statements {
    if @is_answered(statement) and is_reported(statement, outcomes[at]) {
      problems.push(Problem { line: statement.line, message: @answer(at, outcomes) })
    }
  }

  problems
}

fn Sheet.is_answered(self, statement: Statement) -> Bool {
  claim if result { statement.source == :note }
  claim if statement.source == :note
      and statement.body.names().all(name => @definitions.has(name.key)) {
    result
  }

  statement.source == :note and not @definitions.is_story(statement)
}

// A line without a marker has no place for its error, but the clerk still has to hear of it, unless
// the line may well be story, as "Weather = rough" is.
fn is_reported(statement: Statement, outcome: Outcome<Value>) -> Bool {
  claim if result { outcome is not :worked_out(_) }
  claim if statement.answer_at is not none and outcome is not :worked_out(_) { result }
  claim if outcome is :circular(_)
      | :wrong(:mixed_units(_, _) | :senseless_units(_) | :in_doubt(_, _)) {
    result
  }

  is_marked = statement.answer_at is not none
  match outcome {
    :worked_out(_) => false
    :wrong(mistake) => is_marked or not mistake.may_be_story()
    :circular(_) => true
    :blocked(_) => is_marked
  }
}

fn Sheet.answer(self, at: Size, outcomes: [Outcome<Value>]) -> Text {
  claim match outcomes[at] {
    :worked_out(:amount(amount)) => result == amount.written()
    :worked_out(:agreement(agreement)) => result == agreement.written()
    :worked_out(:payout(payout)) => result == payout.written()
    :worked_out(:settlement(settlement)) => result == settlement.written()
    :wrong(_) | :circular(_) | :blocked(_) => result.starts_with("error: ")
  }

  match outcomes[at] {
    :worked_out(:amount(amount)) => amount.written()
    :worked_out(:agreement(agreement)) => agreement.written()
    :worked_out(:payout(payout)) => payout.written()
    :worked_out(:settlement(settlement)) => settlement.written()
    :wrong(_) | :circular(_) => "error: {@fault(at, outcomes[at])}"
    // Only a later settlement needs the first, and it has the same answer.
    :blocked(origin) if @statements[origin].body is :settlement =>
      "error: {@fault(origin, outcomes[origin])}"
    :blocked(origin) =>
      "error: depends on {@statements[origin].place()}: {@fault(origin, outcomes[origin])}"
  }
}

fn Sheet.fault(self, at: Size, outcome: Outcome<Value>) -> Text {
  match outcome {
    :wrong(mistake) => mistake.message()
    :circular(through) => "circular definition: \"{@names_used(at)[through].text}\" needs itself"
    :worked_out(_) | :blocked(_) => panic("an error begins at a line that's wrong or circular")
  }
}
