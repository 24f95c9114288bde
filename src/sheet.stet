// Fills in a whole note: follows its names, works out each line, and words the answers.
part answers, settlement_inputs

import ./account { Coin, Limit }
import ./amount { Amount }
import ./definitions { Definitions }
import ./doubt { Doubts }
import ./formula { Formula, Name }
import ./limit_and_coin { coin_name, limit_name, settlement_names }
import ./mistake { Mistake }
import ./note { Answer, Passage }
import ./payer
import ./settlement_totals { Debt, Division, Settlement }
import ./share_list { Term }
import ./shares { Agreement, Payout, Share }
import ./solver { Outcome }
import ./statement { Statement }
import ./stray_word

pub data Problem { line: Int, message: Text }

pub data Filled { text: Text, problems: List<Problem> }

type Value = amount(Amount) | agreement(Agreement) | payout(Payout) | settlement(Settlement)

pub fn fill(text: Str, prices: Str) -> Filled {
  // What comes out is the note that came in, with nothing changed but its answers.
  claim any written: List<Answer?> {
    written.size == note.cut(text).size and result.text == note.join(note.cut(text), written)
  }

  // Those answers, and the problems, are the ones for today's outcomes.
  spec own = note.cut(text)
  spec read = Sheet(own, note.cut(prices))
  claim result.text == note.join(own, read.answers(own, read.solve()))
  claim result.problems == read.problems(read.solve())

  // No old answer is just dropped, and no bare marker is passed over.
  claim every at, answer in read.answers(own, read.solve()) {
    if statement.asks_for_answer(own, at) returns true { answer is not none }
  }

  passages = note.cut(text)
  sheet = Sheet(passages, note.cut(prices))
  outcomes = sheet.solve()
  answers = sheet.answers(passages, outcomes)
  Filled { text: note.join(passages, answers), problems: sheet.problems(outcomes) }
}

// If there's a settlement, `stray_word` tells of the first line that may be a debt or a division,
// and isn't read as one.
type Sheet {
  statements: List<Statement>,
  definitions: Definitions,
  doubts: Doubts,
  first_settlement: Size?,
  stray_word: Mistake?,
}
  claim if @first_settlement is some(first) { @statements.get(first)?.body is some(:settlement) }

fn Sheet.new(passages: [Passage], price_file: [Passage]) -> Sheet {
  claim statement.are_in_place(result.statements, passages)
  claim every at in 0..passages.size {
    if statement.asks_for_answer(passages, at) returns true {
      statement.has_answer_at(result.statements, at)
    }
  }

  statements = statement.read_all(passages, price_file)
  definitions = Definitions(statements)
  doubts = Doubts(statements, definitions, passages, price_file)
  first_settlement = statements.find_where(statement => statement.body is :settlement)
  stray = if first_settlement is none { none } else { stray_word.find_first(passages, statements) }
  Sheet { statements, definitions, doubts, first_settlement, stray_word: stray }
}

fn Sheet.look_up(self, name: Name) -> Size { @definitions.look_up(name, @statements) }

fn Sheet.names_used(self, at: Size) -> List<Name> {
  claim if @statements[at].body is :settlement {
    every name in [limit_name, coin_name] { result.has(name) == @definitions.has(name.key) }
  }

  body = @statements[at].body
  if body is not :settlement { return body.names() }
  settlement_names.filter(name => @definitions.has(name.key))
}

// The name isn't in doubt, and is defined just once.
spec fn Sheet.is_sure_of(self, name: Name) -> Bool {
  not @doubts.has(name.key) and @definitions.get(name.key) is some([_])
}

// Each name that the statement uses is sure. If it's a settlement, the limit and the coin aren't in
// doubt either, whether or not they're defined.
spec fn Sheet.is_sure_of_all(self, at: Size) -> Bool {
  (every name in @names_used(at) { @is_sure_of(name) })
    and if @statements[at].body is :settlement { @doubts.settlement is none }
}

// `needs` has the definition of each name that the statement uses, none of which is in doubt, and
// then what it covers.
spec fn Sheet.are_needs_of(self, at: Size, needs: [Size]) -> Bool {
  needs.size >= @names_used(at).size
    and needs[@names_used(at).size..] == @covered(at)
    and (every other: Size {
      if @covers(at, other) { needs.has(other) }
    })
    and every i, name in @names_used(at) {
      not @doubts.has(name.key) and @definitions.get(name.key) is some([only]) and needs[i] == only
    }
}

// The definition of each name that a statement uses, and then what it covers. A doubt is told
// before any other mistake.
fn Sheet.needs(self, at: Size) -> List<Size> {
  claim succeeds == @is_sure_of_all(at)
  claim if succeeds { @are_needs_of(at, result) }

  names = @names_used(at)
  if @doubts.error_for(@statements[at], names) is some(mistake) { fail mistake }

  var needs = List<Size>()
  for done, name in names {
    invariant needs.size == done

    needs.push(@look_up(name))
  }

  needs + @covered(at)
}

// The outcome of a name's one definition.
spec fn Sheet.outcome_of(self, name: Name, outcomes: [Outcome<Value>]) -> Outcome<Value>? {
  if @definitions.get(name.key) is some([only]) { outcomes.get(only) } else { none }
}

// All that the statement uses or covers has a value, and `seen` has the same one.
spec fn Sheet.is_ready(self, at: Size, seen: [Outcome<Value>], outcomes: [Outcome<Value>]) -> Bool {
  every name in @names_used(at) {
    @outcome_of(name, outcomes) is some(:worked_out(_))
      and identical(@outcome_of(name, seen), @outcome_of(name, outcomes))
  }
    and every other in @covered(at) {
      outcomes.get(other) is some(:worked_out(_))
        and identical(seen.get(other), outcomes.get(other))
    }
}

fn Sheet.solve(self) -> List<Outcome<Value>> {
  // A statement with a value uses no name in doubt, and the definitions that it uses have values
  // too. So no chain of formulas leads from a doubt to an answer.
  claim result.size == @statements.size
  claim every at in 0..result.size {
    if result[at] is :worked_out(_) {
      every name in @names_used(at) {
        not @doubts.has(name.key)
          and @definitions.get(name.key) is some([only])
          and result.get(only) is some(:worked_out(_))
      }
    }
  }

  // A settlement only has a value if each of the note's divisions and debts has one, and neither
  // the limit nor the coin is in doubt.
  claim every at, statement in @statements {
    if statement.body is :settlement and result[at] is :worked_out(_) {
      @doubts.settlement is none and every other in 0..result.size {
        if is_settled(@statements[other]) { result[other] is :worked_out(_) }
      }
    }
  }

  // Each value is worked out from the final values of its names, and each error has a cause.
  claim every at in 0..result.size {
    match result[at] {
      :worked_out(value) => any seen: List<Outcome<Value>> {
        @is_ready(at, seen, result)
          and @work_out(at, seen) returns found
          and identical(found, value)
      }
      :wrong(mistake) => not @is_sure_of_all(at) or any seen: List<Outcome<Value>> {
        @is_ready(at, seen, result) and @work_out(at, seen) fails found and found == mistake
      }
      :circular(through) => if @names_used(at).get(through) is some(name) {
        @outcome_of(name, result) is some(:circular(_))
      } else {
        any other in @covered(at) { result.get(other) is some(:circular(_)) }
      }
      :blocked(origin) => result.get(origin) is some(:wrong(_) | :circular(_))
        and ((any name in @names_used(at) { @outcome_of(name, result) is not some(:worked_out(_)) })
          or any other in @covered(at) { result.get(other) is not some(:worked_out(_)) })
    }
  }

  // If a name can't be looked up, the statement waits for nothing, and is refused in its turn.
  var needs = List<List<Size>>(), refusals = Map<Size, Mistake>()
  for at in 0..@statements.size {
    invariant needs.size == at
    invariant every later in at..@statements.size { not refusals.has(later) }
    invariant every done in 0..at {
      if refusals.has(done) {
        needs[done].is_empty() and not @is_sure_of_all(done)
      } else {
        @is_sure_of_all(done) and @are_needs_of(done, needs[done])
      }
    }

    found = @needs(at) catch mistake {
      refusals[at] = mistake
      List<Size>()
    }

    needs.push(found)
  }

  solved = solver.solve<Value>(needs, refusals, (at, outcomes) => @work_out(at, outcomes))
  prove every at in 0..solved.size {
    every other in 0..solved.size {
      if solved[at] is :worked_out(_) and @covers(at, other) { solved[other] is :worked_out(_) }
    }
  }

  solved
}

fn Sheet.work_out(self, at: Size, outcomes: [Outcome<Value>]) -> Value {
  // Neither of two rival definitions gets an answer.
  if @statements[at].name is some(name) { _ = @look_up(name) }

  match @statements[at].body {
    :formula(formula) => :amount(@amount(formula, outcomes))
    :shares(terms) => :agreement(@agreement(terms, outcomes))
    :division(formula, :listed(terms)) =>
      :payout(@agreement(terms, outcomes).divide(@amount(formula, outcomes)))
    :division(formula, :named(name)) => {
      :agreement(agreement) = @value(name, outcomes) else fail Mistake.not_shares(name.text)
      :payout(agreement.divide(@amount(formula, outcomes)))
    }
    :debt(_, formula) => {
      amount = @amount(formula, outcomes)
      _ = account.as_debt(amount)
      :amount(amount)
    }
    :settlement => if @first_settlement is some(first) and first != at {
      copy value_at(first, outcomes)
    } else {
      :settlement(@settlement(outcomes))
    }
    :unreadable_division(mistake) | :unreadable_debt(mistake) | :unreadable(mistake) => fail mistake
  }
}

fn Sheet.value(self, name: Name, outcomes: [Outcome<Value>]) -> read Value {
  value_at(@look_up(name), outcomes)
}

fn value_at(at: Size, outcomes: [Outcome<Value>]) -> read Value {
  :worked_out(value) = outcomes[at] else panic("what's needed is worked out first")
  value
}

// A name stands for the amount that its definition came to, or for a party's own francs.
fn Sheet.amount_named(self, name: Name, outcomes: [Outcome<Value>]) -> Amount {
  claim match @outcome_of(name, outcomes) {
    some(:worked_out(:amount(amount))) => succeeds and identical(result, amount)
    some(:worked_out(:payout(payout))) => succeeds and payout.is_pay_of(name.key, result)
    else => fails
  }

  match @value(name, outcomes) {
    :amount(amount) => amount
    :payout(payout) => payout.pay(name.key) else panic("a division only defines its parties' pay")
    :agreement(_) => fail Mistake.not_an_amount(name.text)
    :settlement(_) => panic("a settlement defines no name")
  }
}

fn Sheet.amount(self, formula: Formula, outcomes: [Outcome<Value>]) -> Amount {
  var known = Map<Text, Amount>()
  for name in formula.names() { known[name.key] = @amount_named(name, outcomes) }
  formula.work_out(known)
}

fn Sheet.agreement(self, terms: [Term], outcomes: [Outcome<Value>]) -> Agreement {
  Agreement(terms.map(term => Share { party: term.party, size: @amount(term.size, outcomes) }))
}
