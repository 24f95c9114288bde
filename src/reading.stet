// What a line may say, before it's known which names the two files define.
import ./body { Body }
import ./formula { Formula, Name }
import ./share_list { Term }

pub type DebtBody = Body where it is :debt(_, _) | :unreadable_debt(_)

pub type Reading =
  | sure(Body)
  | formula_or_shares(Formula, List<Term>)  // "hands for crew and 1 for boat" may be one name.
  | formula_or_debt(Formula, DebtBody)      // "Ibou owes" may be a name, or the start of one.

// A line that reads two ways is a list of shares or a debt, unless its names with "for" or "owes"
// are all defined. `is_defined` is only asked about those names.
pub fn Reading.decide(take self, is_defined: fn(Name) -> Bool) -> Body {
  match take self {
    :sure(body) => body
    :formula_or_shares(formula, terms) => {
      is_list = formula.names().any(name => holds_for(name) and not is_defined(name))
      if is_list { :shares(terms) } else { :formula(formula) }
    }
    :formula_or_debt(formula, debt) => {
      is_debt = formula.names().any(name => holds_owes(name) and not is_defined(name))
      if is_debt { debt } else { :formula(formula) }
    }
  }
}

// Whether defining this name can change how a line is read. Few names can.
pub fn is_deciding_name(name: Name) -> Bool { holds_for(name) or holds_owes(name) }

fn holds_for(name: Name) -> Bool { name.key.contains(" for ") }

fn holds_owes(name: Name) -> Bool { name.key.words().has("owes") }
