// Totals each party's shares and debts, and words the cash that's due to each.
import big { Integer, Nat }
import ./account { Account, Limit }
import ./amount { Amount }
import ./formula { Name }
import ./fraction { Fraction }
import ./mistake { Mistake }
import ./shares { Payout, francs_kind }

// `payer` is the key of the party out of whose pay it comes, if any. Another division pays that
// one.
pub data Division { payout: Payout, payer: Text? }

pub data Debt { line: Int, debtor: Name, francs: Nat }

// By each party's key, in the order in which the divisions first name them.
type Accounts = Map<Text, Account>

pub type Settlement { accounts: Accounts, limit: Limit }

pub fn Settlement.new(divisions: [Division], debts: [Debt], take limit: Limit) -> Settlement {
  var accounts = Accounts()
  for division in divisions { add_shares(edit accounts, division.payout) }
  take_out_divided(edit accounts, divisions)
  add_debts(edit accounts, debts)
  Settlement { accounts, limit }
}

fn add_shares(edit accounts: Accounts, payout: Payout) {
  for at, party in payout.parties {
    empty = Account { party, earned: Integer.from_int(0), debts: Nat.zero() }
    edit account = accounts.get_or_insert(party.key, empty)
    account.earned = account.earned.add_int(payout.francs[at])
  }
}

fn take_out_divided(edit accounts: Accounts, divisions: [Division]) {
  var totals = Map<Text, Integer>()
  for division in divisions {
    payer = division.payer else continue
    edit total = totals.get_or_insert(payer, Integer.from_int(0))
    total = total.add_int(division.payout.total)
  }

  for payer, divided in totals {
    edit account = accounts.get(payer) else panic("a division pays each payer")
    account.earned = account.earned.sub(divided)
    if account.earned.negative and divided.sign() > 0 {
      fail Mistake.pay_exceeded(account.party.text)
    }
  }
}

fn add_debts(edit accounts: Accounts, debts: [Debt]) {
  for debt in debts {
    edit account = accounts.get(debt.debtor.key)
      else fail Mistake.debtor_without_share(debt.line, debt.debtor.text)
    account.debts = account.debts.add(debt.francs)
  }
}

pub fn Settlement.written(self) -> Text {
  var total = Integer.from_int(0), entries = List<Text>()
  for _, account in @accounts {
    if account.earned.is_zero() and account.debts.is_zero() { continue }
    balance = account.balance(@limit)
    total = total.add(balance.cash)

    var entry = "{figure(balance.cash)} for {account.party.text}"
    if account.earned.negative or not account.debts.is_zero() {
      entry.add(" (earned {figure(account.earned)}, still owes {figure(balance.still_owed)})")
    }

    entries.push(entry)
  }

  cash = Amount { number: Fraction.from_integer(total), kind: francs_kind }.written()
  if entries.is_empty() { "{cash} in cash" } else { "{cash} in cash: {entries.join(", ")}" }
}

fn figure(francs: Integer) -> Text { Fraction.from_integer(francs).written() }
