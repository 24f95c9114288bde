// Gathers what a settlement covers from the note's lines: its divisions, debts, limit and coin.
// settlement_totals.stet then adds them up.
part of sheet

fn is_settled(statement: Statement) -> Bool {
  statement.source == :note
    and statement.body is :division(_, _)
      | :unreadable_division(_)
      | :debt(_, _)
      | :unreadable_debt(_)
}

spec fn Sheet.covers(self, at: Int, other: Int) -> Bool {
  if @statements.get(at)?.body is not some(:settlement) { return false }
  if @first_settlement is some(first) and first != at { return other == first }
  @statements.get(other) is some(statement) and is_settled(statement)
}

// The statements that this one needs without naming them. A later settlement just repeats the
// first, so that a long note with many of them isn't gone through for each.
fn Sheet.covered(self, at: Size) -> List<Size> {
  claim every other: Size { result.has(other) == @covers(at, other) }

  if @statements[at].body is not :settlement { return [] }
  if @first_settlement is some(first) and first != at { return [first] }

  var covered = List<Size>()
  for other, statement in @statements {
    if is_settled(statement) { covered.push(other) }
  }

  covered
}

fn Sheet.settlement(self, outcomes: [Outcome<Value>]) -> Settlement {
  if @stray_word is some(mistake) { fail mistake }

  pays_used = payer.trace_pays(@statements, @definitions)
  var divisions = List<Division>(), debts = List<Debt>()
  for at, statement in @statements {
    if not is_settled(statement) { continue }
    line = statement.line
    if outcomes[at] is :worked_out(:payout(payout)) {
      divisions.push(Division { payout, payer: pays_used[at].payer(line) })
    } else if statement.body is :debt(debtor, _) and outcomes[at] is :worked_out(:amount(amount)) {
      debts.push(Debt { line, debtor, francs: account.as_debt(amount) })
    } else {
      panic("what's covered is worked out first")
    }
  }

  Settlement(divisions, debts, @limit(outcomes), @coin(outcomes))
}

fn Sheet.limit(self, outcomes: [Outcome<Value>]) -> Limit {
  if not @definitions.has(limit_name.key) { return Limit.full() }
  :amount(amount) = @value(limit_name, outcomes) else fail Mistake.bad_limit
  Limit(amount)
}

fn Sheet.coin(self, outcomes: [Outcome<Value>]) -> Coin {
  if not @definitions.has(coin_name.key) { return Coin.one_franc() }
  :amount(amount) = @value(coin_name, outcomes) else fail Mistake.bad_coin
  Coin(amount)
}
