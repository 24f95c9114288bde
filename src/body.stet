// What a line says, apart from the name that it defines.
import ./formula { Formula, Name }
import ./mistake { Mistake }
import ./share_list { Term }

pub type Terms = listed(List<Term>) | named(Name)

pub type Body =
  | formula(Formula)
  | shares(List<Term>)
  | division(amount: Formula, by: Terms)
  | unreadable_division(Mistake)
  | debt(debtor: Name, amount: Formula)
  | unreadable_debt(Mistake)
  | settlement
  | unreadable(Mistake)

// The names that are written in it.
pub fn Body.names(self) -> List<Name> {
  match self {
    :formula(formula) => formula.names()
    :shares(terms) => terms.flat_map(term => term.size.names())
    :division(amount, :listed(terms)) => amount.names() + terms.flat_map(term => term.size.names())
    :division(amount, :named(name)) => amount.names() + [name]
    :debt(_, amount) => amount.names()
    :settlement | :unreadable_division(_) | :unreadable_debt(_) | :unreadable(_) => []
  }
}

// The formula that it works out or divides, if any.
pub fn Body.amount(self) -> read Formula? {
  match self {
    :formula(formula) => formula
    :division(amount, _) | :debt(_, amount) => amount
    :shares(_) | :settlement => none
    :unreadable_division(_) | :unreadable_debt(_) | :unreadable(_) => none
  }
}
