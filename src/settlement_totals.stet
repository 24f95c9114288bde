// Totals each party's shares and debts, and words the cash that's due to each.
import big { Integer, Nat }
import ./account { Account, Coin, Limit, is_negative }
import ./amount { Amount }
import ./formula { Name }
import ./fraction { Fraction }
import ./mistake { Mistake }
import ./shares { Payout, francs_kind }

// `payer` is the key of the party out of whose pay it comes, if any. Another division pays that
// one.
pub data Division { payout: Payout, payer: Text? }

pub data Debt { line: Int, debtor: Name, francs: Nat }

// By each party's key, in the order in which the divisions first name them.
type Accounts = Map<Text, Account>

pub type Settlement { accounts: Accounts, limit: Limit, coin: Coin }

spec fn earned(accounts: Accounts, key: Text) -> Int {
  if accounts.get(key) is some(account) { account.earned.value() } else { 0 }
}

spec fn owed(accounts: Accounts, key: Text) -> Int {
  if accounts.get(key) is some(account) { account.debts.value() } else { 0 }
}

spec fn all_earned(accounts: Accounts) -> Int {
  accounts.values().sum(account => account.earned.value())
}

// What a party gets among the first `count` shares.
spec fn share(payout: Payout, key: Text, count: Int) -> Int {
  if not (0 < count <= min(payout.parties.size, payout.francs.size)) { return 0 }
  share(payout, key, count - 1)
    + if payout.parties[count - 1].key == key { payout.francs[count - 1] } else { 0 }
}

spec fn all_shares(divisions: [Division], key: Text) -> Int {
  divisions.sum(division => share(division.payout, key, division.payout.parties.size))
}

spec fn divided_out_of(divisions: [Division], payer: Text?) -> Int {
  divisions.sum(division => if division.payer == payer { division.payout.total } else { 0 })
}

spec fn all_debts(debts: [Debt], key: Text) -> Int {
  debts.sum(debt => if debt.debtor.key == key { debt.francs.value() } else { 0 })
}

pub fn Settlement.new(
  divisions: [Division],
  debts: [Debt],
  take limit: Limit,
  take coin: Coin,
) -> Settlement {
  claim if succeeds {
    result.limit.percent == (old limit).percent and every key: Text {
      earned(result.accounts, key) == all_shares(divisions, key) - divided_out_of(divisions, key)
        and owed(result.accounts, key) == all_debts(debts, key)
    }
  }

  claim if succeeds { result.coin.francs == (old coin).francs }

  // No more is divided out of a pay than there is.
  claim if succeeds {
    every key: Text {
      divided_out_of(divisions, key) <= max(all_shares(divisions, key), 0)
    }
  }

  // Money that's divided again is only counted once.
  claim if succeeds {
    all_earned(result.accounts) == divided_out_of(divisions, none)
  }

  var accounts = Accounts()
  for at, division in divisions {
    invariant all_earned(accounts) == divisions[..at].sum(done => done.payout.total)
    invariant every key: Text {
      earned(accounts, key) == all_shares(divisions[..at], key) and owed(accounts, key) == 0
    }

    add_shares(edit accounts, division.payout)
  }

  pay = copy accounts
  take_out_divided(edit accounts, divisions)
  check_pay_suffices(pay, accounts)
  add_debts(edit accounts, debts)
  Settlement { accounts, limit, coin }
}

fn add_shares(edit accounts: Accounts, payout: Payout) {
  claim all_earned(accounts) == all_earned(old accounts) + payout.total
  claim every key: Text {
    earned(accounts, key) == earned(old accounts, key) + share(payout, key, payout.parties.size)
      and owed(accounts, key) == owed(old accounts, key)
  }

  for at, party in payout.parties {
    invariant all_earned(accounts) == all_earned(old accounts) + payout.francs[..at].sum()
    invariant every key: Text {
      earned(accounts, key) == earned(old accounts, key) + share(payout, key, at)
        and owed(accounts, key) == owed(old accounts, key)
    }

    empty = Account { party, earned: Integer.from_int(0), debts: Nat.zero() }
    edit account = accounts.get_or_insert(party.key, empty)
    account.earned = account.earned.add_int(payout.francs[at])
  }
}

fn take_out_divided(edit accounts: Accounts, divisions: [Division]) {
  claim all_earned(accounts)
    == all_earned(old accounts)
      - divisions.sum(division => division.payout.total)
      + divided_out_of(divisions, none)
  claim every key: Text {
    earned(accounts, key) == earned(old accounts, key) - divided_out_of(divisions, key)
      and owed(accounts, key) == owed(old accounts, key)
  }

  claim every key: Text { accounts.has(key) == (old accounts).has(key) }

  for division in divisions {
    payer = division.payer else continue
    edit account = accounts.get(payer) else panic("a division pays each payer")
    account.earned = account.earned.sub_int(division.payout.total)
  }
}

// `pay` has the accounts from before anything was divided out of them.
fn check_pay_suffices(pay: Accounts, left: Accounts) {
  claim succeeds == every key: Text {
    if pay.has(key) {
      earned(pay, key) - earned(left, key) <= max(earned(pay, key), 0)
    }
  }

  for key, before in pay {
    after = left[key].earned
    if is_negative(after) and after.compare(before.earned) < 0 {
      fail Mistake.pay_exceeded(before.party.text)
    }
  }
}

fn add_debts(edit accounts: Accounts, debts: [Debt]) {
  claim succeeds == every debt in debts { (old accounts).has(debt.debtor.key) }
  claim if succeeds {
    all_earned(accounts) == all_earned(old accounts) and every key: Text {
      earned(accounts, key) == earned(old accounts, key)
        and owed(accounts, key) == owed(old accounts, key) + all_debts(debts, key)
    }
  }

  for debt in debts {
    edit account = accounts.get(debt.debtor.key)
      else fail Mistake.debtor_without_share(debt.line, debt.debtor.text)
    account.debts = account.debts.add(debt.francs)
  }
}

pub fn Settlement.written(self) -> Text {
  var total = Integer.from_int(0), entries = List<Text>()
  for _, account in @accounts {
    if account.earned.is_zero() and account.debts.is_zero() { continue }
    payment = account.payment(@limit, @coin)
    total = total.add(payment.cash)

    var entry = "{figure(payment.cash)} for {account.party.text}"
    if not payment.due.is_zero() {
      entry.add(" (earned {figure(account.earned)}, is due {figure(payment.due)})")
    } else if is_negative(account.earned) or not account.debts.is_zero() or payment.is_rounded {
      entry.add(" (earned {figure(account.earned)}, still owes {figure(payment.still_owed)})")
    }

    entries.push(entry)
  }

  cash = Amount { number: Fraction.from_integer(total), kind: francs_kind }.written()
  if entries.is_empty() { "{cash} in cash" } else { "{cash} in cash: {entries.join(", ")}" }
}

fn figure(francs: Integer) -> Text { Fraction.from_integer(francs).written() }
