// Gathers what a settlement covers, and finds whose pay each division comes out of.
part of sheet

fn is_settled(statement: Statement) -> Bool {
  statement.source == :note
    and statement.body is :division(_, _)
      | :unreadable_division(_)
      | :debt(_, _)
      | :unreadable_debt(_)
}

spec fn Sheet.covers(self, at: Int, other: Int) -> Bool {
  if @statements.get(at)?.body is not some(:settlement) { return false }
  if @first_settlement is some(first) and first != at { return other == first }
  @statements.get(other) is some(statement) and is_settled(statement)
}

// The statements that this one needs without naming them. A later settlement just repeats the
// first, so that a long note with many of them isn't gone through for each.
fn Sheet.covered(self, at: Size) -> List<Size> {
  claim every other: Size { result.has(other) == @covers(at, other) }

  if @statements[at].body is not :settlement { return [] }
  if @first_settlement is some(first) and first != at { return [first] }

  var covered = List<Size>()
  for other, statement in @statements {
    if is_settled(statement) { covered.push(other) }
  }

  covered
}

fn Sheet.settlement(self, outcomes: [Outcome<Value>]) -> Settlement {
  if @stray_word is some(mistake) { fail mistake }

  payers = @pays_reached(amount => amount.unsubtracted_names())
  pays_used = @pays_reached(amount => amount.names())
  var divisions = List<Division>(), debts = List<Debt>()
  for at, statement in @statements {
    if not is_settled(statement) { continue }
    line = statement.line
    if outcomes[at] is :worked_out(:payout(payout)) {
      if payers[at].size > 1 { fail Mistake.two_payers(line) }
      if pays_used[at].size > payers[at].size { fail Mistake.subtracts_pay(line) }
      divisions.push(Division { payout, payer: payers[at].first() })
    } else if statement.body is :debt(debtor, _) and outcomes[at] is :worked_out(:amount(amount)) {
      debts.push(Debt { line, debtor, francs: account.as_debt(amount) })
    } else {
      panic("what's covered is worked out first")
    }
  }

  Settlement(divisions, debts, @limit(outcomes), @coin(outcomes))
}

fn Sheet.limit(self, outcomes: [Outcome<Value>]) -> Limit {
  if not @definitions.has(limit_name.key) { return Limit.full() }
  :amount(amount) = @value(limit_name, outcomes) else fail Mistake.bad_limit
  Limit(amount)
}

fn Sheet.coin(self, outcomes: [Outcome<Value>]) -> Coin {
  if not @definitions.has(coin_name.key) { return Coin.one_franc() }
  :amount(amount) = @value(coin_name, outcomes) else fail Mistake.bad_coin
  Coin(amount)
}

// For each statement, the keys of the parties whose pay from the note's divisions its amount leads
// to, directly or through definitions. `followed` picks the names to follow in each amount.
fn Sheet.pays_reached(self, followed: fn(Formula) -> List<Name>) -> List<List<Text>> {
  var payers = List.filled(@statements.size, List<Text>())
  var definitions_used = List.filled(@statements.size, List<Size>())
  for at, statement in @statements {
    amount = statement.body.amount() else continue
    for name in followed(amount) {
      // If that fails, this statement has an error, so no division that's being settled uses it.
      found = @look_up(name) catch _ { continue }
      if @statements[found].source == :note and @statements[found].body is :division(_, _) {
        add_payer(edit payers[at], shares.party_key(name.key))
      } else {
        definitions_used[at].push(found)
      }
    }
  }

  for at in Plan(definitions_used).order {
    for definition in definitions_used[at] {
      for payer in copy payers[definition] { add_payer(edit payers[at], payer) }
    }
  }

  payers
}

// Two are already too many, and keeping them all would fill the memory on a long running total.
fn add_payer(edit payers: List<Text>, payer: Str) {
  if payers.size < 2 { payers.push_unique(payer) }
}
