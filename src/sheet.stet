// Fills in a whole note: follows its names, works out each line, and words the answers.
part answers, settling

import ./account { Coin, Limit }
import ./amount { Amount }
import ./definitions { Definitions }
import ./doubt
import ./formula { Formula, Name }
import ./limit_and_coin { coin_name, limit_name, settlement_names }
import ./mistake { Doubt, Mistake }
import ./note { Answer, Passage }
import ./plan { Plan }
import ./settlement { Debt, Division, Settlement }
import ./share_list { Term }
import ./shares { Agreement, Payout, Share }
import ./solver { Outcome }
import ./statement { Statement }
import ./stray_word

pub data Problem { line: Int, message: Text }

pub data Filled { text: Text, problems: List<Problem> }

type Value = amount(Amount) | agreement(Agreement) | payout(Payout) | settlement(Settlement)

pub fn fill(text: Str, prices: Str) -> Filled {
  // What comes out is the note that came in, with nothing changed but its answers.
  claim any written: List<Answer?> {
    written.size == note.cut(text).size and result.text == note.join(note.cut(text), written)
  }

  // Those answers, and the problems, are the ones for today's outcomes.
  spec own = note.cut(text)
  spec read = Sheet(own, note.cut(prices))
  claim result.text == note.join(own, read.answers(own, read.solve()))
  claim result.problems == read.problems(read.solve())

  // No old answer is just dropped, and no bare marker is passed over.
  claim every at, answer in read.answers(own, read.solve()) {
    if statement.asks_for_answer(own, at) returns true { answer is not none }
  }

  passages = note.cut(text)
  sheet = Sheet(passages, note.cut(prices))
  outcomes = sheet.solve()
  answers = sheet.answers(passages, outcomes)
  Filled { text: note.join(passages, answers), problems: sheet.problems(outcomes) }
}

// `definitions` has, for the key of each name, the statements that define it. If the name is in
// doubt, `doubts` has the line that may be setting it. If there's a settlement, `stray_word` tells
// of the first line that may be a debt or a division, and isn't read as one.
type Sheet {
  statements: List<Statement>,
  definitions: Definitions,
  doubts: Map<Text, Doubt>,
  first_settlement: Size? = none,
  stray_word: Mistake? = none,
}
  claim if @first_settlement is some(first) { @statements.get(first)?.body is some(:settlement) }

fn Sheet.new(passages: [Passage], prices: [Passage]) -> Sheet {
  claim statement.are_in_place(result.statements, passages)
  claim every at in 0..passages.size {
    if statement.asks_for_answer(passages, at) returns true {
      statement.has_answer_at(result.statements, at)
    }
  }

  statements = statement.read_all(passages, prices)
  definitions = Definitions(statements)
  var sheet = Sheet { statements, definitions, doubts: Map() }
  sheet.find_doubts(passages, prices)
  if sheet.statements.find_where(statement => statement.body is :settlement) is some(first) {
    sheet.first_settlement = first
    sheet.stray_word = stray_word.find_first(passages, sheet.statements)
  }

  sheet
}

fn Sheet.find_doubts(edit self, passages: [Passage], price_file: [Passage]) {
  var prices = @definitions.keys_from(:price_file, @statements)

  // Without one of its names, a settlement would quietly fall back on a default.
  var defaulted = Set<Text>()
  if @statements.any(statement => statement.body is :settlement) {
    for name in settlement_names {
      if not @definitions.has(name.key) { defaulted.add(name.key) }
    }
  }

  prices.add_all(defaulted)
  if prices.is_empty() { return }
  calculations = @statements.filter(statement => not @definitions.is_story(statement))
  @doubts = doubt.find(:note, passages, calculations, prices)

  // A settlement tells of one doubt, and the note's comes first.
  if not defaulted.is_empty() and not settlement_names.any(name => @doubts.has(name.key)) {
    for key, why in doubt.find(:price_file, price_file, calculations, defaulted) {
      @doubts[key] = why
    }
  }

  // A division's shares may be in doubt themselves, so this has to come second.
  division = @first_with_unknown_parties() else return
  for key in prices {
    if shares.is_pay_key(key) and not @doubts.has(key) { @doubts[key] = division }
  }
}

// A name that neither file defines is only in doubt for a settlement. To other lines, it's unknown.
fn Sheet.doubt_for(self, at: Size, name: Name) -> Doubt? {
  why = try @doubts.get(name.key)
  if @definitions.has(name.key) or @statements[at].body is :settlement { why } else { none }
}

// Such a division of the note's may be meant to pay anyone.
fn Sheet.first_with_unknown_parties(self) -> Doubt? {
  for at, statement in @statements {
    if statement.source != :note { continue }
    if statement.body is :division(_, :named(name)) and @doubt_for(at, name) is some(why) {
      return :division(statement.line, Mistake.in_doubt(name.text, why).message())
    }

    _ = @definitions.parties_paid(statement, @statements) catch mistake {
      return :division(statement.line, mistake.message())
    }
  }

  none
}

fn Sheet.look_up(self, name: Name) -> Size { @definitions.look_up(name, @statements) }

fn Sheet.names_used(self, at: Size) -> List<Name> {
  claim if @statements[at].body is :settlement {
    every name in [limit_name, coin_name] {
      result.has(name) == (@definitions.has(name.key) or @doubts.has(name.key))
    }
  }

  body = @statements[at].body
  if body is not :settlement { return body.names() }
  settlement_names.filter(name => @definitions.has(name.key) or @doubts.has(name.key))
}

// The name isn't in doubt, and is defined just once.
spec fn Sheet.is_sure_of(self, name: Name) -> Bool {
  not @doubts.has(name.key) and @definitions.get(name.key) is some([_])
}

// `needs` has the definition of each name that the statement uses, none of which is in doubt, and
// then what it covers.
spec fn Sheet.are_needs_of(self, at: Size, needs: [Size]) -> Bool {
  needs.size >= @names_used(at).size
    and needs[@names_used(at).size..] == @covered(at)
    and (every other: Size {
      if @covers(at, other) { needs.has(other) }
    })
    and every i, name in @names_used(at) {
      not @doubts.has(name.key) and @definitions.get(name.key) is some([only]) and needs[i] == only
    }
}

// The definition of each name that a statement uses, and then what it covers. A doubt is told
// before any other mistake.
fn Sheet.needs(self, at: Size) -> List<Size> {
  claim succeeds == every name in @names_used(at) { @is_sure_of(name) }
  claim if succeeds { @are_needs_of(at, result) }

  names = @names_used(at)
  for name in names {
    if @doubt_for(at, name) is some(why) { fail Mistake.in_doubt(name.text, why) }
  }

  var needs = List<Size>()
  for done, name in names {
    invariant needs.size == done

    needs.push(@look_up(name))
  }

  needs + @covered(at)
}

// The outcome of a name's one definition.
spec fn Sheet.outcome_of(self, name: Name, outcomes: [Outcome<Value>]) -> Outcome<Value>? {
  if @definitions.get(name.key) is some([only]) { outcomes.get(only) } else { none }
}

// All that the statement uses or covers has a value, and `seen` has the same one.
spec fn Sheet.is_ready(self, at: Size, seen: [Outcome<Value>], outcomes: [Outcome<Value>]) -> Bool {
  every name in @names_used(at) {
    @outcome_of(name, outcomes) is some(:worked_out(_))
      and identical(@outcome_of(name, seen), @outcome_of(name, outcomes))
  }
    and every other in @covered(at) {
      outcomes.get(other) is some(:worked_out(_))
        and identical(seen.get(other), outcomes.get(other))
    }
}

fn Sheet.solve(self) -> List<Outcome<Value>> {
  // A statement with a value uses no name in doubt, and the definitions that it uses have values
  // too. So no chain of formulas leads from a doubt to an answer.
  claim result.size == @statements.size
  claim every at in 0..result.size {
    if result[at] is :worked_out(_) {
      every name in @names_used(at) {
        not @doubts.has(name.key)
          and @definitions.get(name.key) is some([only])
          and result.get(only) is some(:worked_out(_))
      }
    }
  }

  // A settlement only has a value if each of the note's divisions and debts has one.
  claim every at, statement in @statements {
    if statement.body is :settlement and result[at] is :worked_out(_) {
      every other in 0..result.size {
        if is_settled(@statements[other]) { result[other] is :worked_out(_) }
      }
    }
  }

  // Each value is worked out from the final values of its names, and each error has a cause.
  claim every at in 0..result.size {
    match result[at] {
      :worked_out(value) => any seen: List<Outcome<Value>> {
        @is_ready(at, seen, result)
          and @work_out(at, seen) returns found
          and identical(found, value)
      }
      :wrong(mistake) => (any name in @names_used(at) { not @is_sure_of(name) })
        or any seen: List<Outcome<Value>> {
          @is_ready(at, seen, result) and @work_out(at, seen) fails found and found == mistake
        }
      :circular(through) => if @names_used(at).get(through) is some(name) {
        @outcome_of(name, result) is some(:circular(_))
      } else {
        any other in @covered(at) { result.get(other) is some(:circular(_)) }
      }
      :blocked(origin) => result.get(origin) is some(:wrong(_) | :circular(_))
        and ((any name in @names_used(at) { @outcome_of(name, result) is not some(:worked_out(_)) })
          or any other in @covered(at) { result.get(other) is not some(:worked_out(_)) })
    }
  }

  // If a name can't be looked up, the statement waits for nothing, and is refused in its turn.
  var needs = List<List<Size>>(), refusals = Map<Size, Mistake>()
  for at in 0..@statements.size {
    invariant needs.size == at
    invariant every later in at..@statements.size { not refusals.has(later) }
    invariant every done in 0..at {
      if refusals.has(done) {
        needs[done].is_empty() and any name in @names_used(done) { not @is_sure_of(name) }
      } else {
        @are_needs_of(done, needs[done])
      }
    }

    found = @needs(at) catch mistake {
      refusals[at] = mistake
      List<Size>()
    }

    needs.push(found)
  }

  solved = solver.solve<Value>(needs, refusals, (at, outcomes) => @work_out(at, outcomes))
  prove every at in 0..solved.size {
    every other in 0..solved.size {
      if solved[at] is :worked_out(_) and @covers(at, other) { solved[other] is :worked_out(_) }
    }
  }

  solved
}

fn Sheet.work_out(self, at: Size, outcomes: [Outcome<Value>]) -> Value {
  // Neither of two rival definitions gets an answer.
  if @statements[at].name is some(name) { _ = @look_up(name) }

  match @statements[at].body {
    :formula(formula) => :amount(@amount(formula, outcomes))
    :shares(terms) => :agreement(@agreement(terms, outcomes))
    :division(formula, :listed(terms)) =>
      :payout(@agreement(terms, outcomes).divide(@amount(formula, outcomes)))
    :division(formula, :named(name)) => {
      :agreement(agreement) = @value(name, outcomes) else fail Mistake.not_shares(name.text)
      :payout(agreement.divide(@amount(formula, outcomes)))
    }
    :debt(_, formula) => {
      amount = @amount(formula, outcomes)
      _ = account.as_debt(amount)
      :amount(amount)
    }
    :settlement => if @first_settlement is some(first) and first != at {
      copy value_at(first, outcomes)
    } else {
      :settlement(@settlement(outcomes))
    }
    :unreadable_division(mistake) | :unreadable_debt(mistake) | :unreadable(mistake) => fail mistake
  }
}

fn Sheet.value(self, name: Name, outcomes: [Outcome<Value>]) -> read Value {
  value_at(@look_up(name), outcomes)
}

fn value_at(at: Size, outcomes: [Outcome<Value>]) -> read Value {
  :worked_out(value) = outcomes[at] else panic("what's needed is worked out first")
  value
}

// A name stands for the amount that its definition came to, or for a party's own francs.
fn Sheet.amount_named(self, name: Name, outcomes: [Outcome<Value>]) -> Amount {
  claim match @outcome_of(name, outcomes) {
    some(:worked_out(:amount(amount))) => succeeds and identical(result, amount)
    some(:worked_out(:payout(payout))) => succeeds and payout.is_pay_of(name.key, result)
    else => fails
  }

  match @value(name, outcomes) {
    :amount(amount) => amount
    :payout(payout) => payout.pay(name.key) else panic("a division only defines its parties' pay")
    :agreement(_) => fail Mistake.not_an_amount(name.text)
    :settlement(_) => panic("a settlement defines no name")
  }
}

fn Sheet.amount(self, formula: Formula, outcomes: [Outcome<Value>]) -> Amount {
  var known = Map<Text, Amount>()
  for name in formula.names() { known[name.key] = @amount_named(name, outcomes) }
  formula.work_out(known)
}

fn Sheet.agreement(self, terms: [Term], outcomes: [Outcome<Value>]) -> Agreement {
  Agreement(terms.map(term => Share { party: term.party, size: @amount(term.size, outcomes) }))
}
