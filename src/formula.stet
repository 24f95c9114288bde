// A calculation, and how it's worked out.
import ./amount { Amount, Operator }
import ./mistake { Mistake }

// `text` is as the clerk typed it. Two names are the same if their keys are.
pub data Name { text: Text, key: Text }

// A chain is worked out from left to right. It's a list so that a long sum isn't a deep tree.
pub type Formula =
  | amount(Amount)
  | name(Name)
  | negated(Formula)
  | rounded(Formula)
  | chain(Formula, List<Step>)

pub data Step { operator: Operator, operand: Formula }

pub fn Formula.names(self) -> List<Name> {
  match self {
    :amount(_) => []
    :name(name) => [name]
    :negated(inner) | :rounded(inner) => inner.names()
    :chain(first, steps) => first.names() + steps.flat_map(step => step.operand.names())
  }
}

// Each name, and whether it stands within anything that's subtracted. A second minus doesn't undo
// the first.
pub fn Formula.signed_names(self, is_under_minus: Bool = false) -> List<(Name, Bool)> {
  is_subtracted = is_under_minus or @is_negated()
  match self {
    :amount(_) => []
    :name(name) => [(name, is_subtracted)]
    :negated(inner) | :rounded(inner) => inner.signed_names(is_subtracted)
    :chain(first, steps) => first.signed_names(is_subtracted)
      + steps.flat_map(step => step.operand.signed_names(is_subtracted or step.operator == :minus))
  }
}

// A minus sign on one factor is on the whole product, as in "-50% of boat pay".
fn Formula.is_negated(self) -> Bool {
  match self {
    :amount(_) | :name(_) => false
    :negated(_) => true
    :rounded(inner) => inner.is_negated()
    :chain(first, steps) => steps.all(step => step.operator is :times | :over)
      and (first.is_negated() or steps.any(step => step.operand.is_negated()))
  }
}

pub fn Formula.joins_amounts(self) -> Bool {
  match self {
    :amount(_) | :name(_) => false
    :negated(inner) | :rounded(inner) => inner.joins_amounts()
    :chain(_, _) => true
  }
}

// `known` has an amount for the key of each of the formula's names.
pub fn Formula.work_out(self, known: Map<Text, Amount>) -> Amount {
  claim if succeeds { result.kind.units().makes_sense() }

  amount = @evaluate(known)
  units = amount.kind.units()
  if not units.makes_sense() { fail Mistake.senseless_units(units.written()) }
  amount
}

fn Formula.evaluate(self, known: Map<Text, Amount>) -> Amount {
  match self {
    :amount(amount) => amount
    :name(name) => known.get(name.key) else panic("every name was looked up first")
    :negated(inner) => {
      amount = inner.evaluate(known)
      Amount { ..amount, number: amount.number.negated() }
    }
    :rounded(inner) => {
      amount = inner.evaluate(known)
      Amount { ..amount, number: amount.number.rounded() }
    }
    :chain(first, steps) => {
      var amount = first.evaluate(known)
      for step in steps {
        amount = amount.apply(step.operator, step.operand.evaluate(known))
      }

      amount
    }
  }
}
