// Reads tokens as a formula, a list of shares, a division, a debt or a settlement.
import ./body { Body }
import ./mistake { Mistake }
import ./punctuation { ends_lead_in, without_full_stop, without_lead_in }
import ./reading { DebtBody, Reading }
import ./share_list
import ./syntax
import ./token { Token, key_at }

// A definition that can't be read still defines its name, so that a line which uses it shows an
// error, and doesn't quietly get its amount from somewhere else.
pub fn read_body(tokens: [Token]) -> Reading {
  // A name may have "for" in it too, as in "food for crew", so a formula is tried first.
  may_be_list = tokens.count(token => token.key == "for") >= 2
  formula = syntax.read_formula(tokens) catch mistake {
    if not may_be_list { return :sure(:unreadable(mistake)) }
    return :sure(Body.shares(share_list.read_terms(tokens)) catch in_list { :unreadable(in_list) })
  }

  if not may_be_list { return :sure(:formula(formula)) }
  terms = share_list.read_terms(tokens) catch _ { return :sure(:formula(formula)) }
  :formula_or_shares(formula, terms)
}

// An instruction is a division, a debt or a settlement. A division is tried first, so that no label
// can hide one.
pub fn read_instruction(tokens: [Token]) -> Reading? {
  if after_divide(tokens) is some(rest) { return :sure(division_body(rest)) }
  sentence = without_lead_in(tokens)
  if sentence is [first, second] and first.key == "settle" and second.key == "up" {
    return :sure(:settlement)
  }

  debt = try read_debt(sentence)
  Reading.formula_or_debt(syntax.read_formula(tokens), debt) catch _ { :sure(debt) }
}

// `tokens` follow an arrow that's story, so an instruction among them needs a lead-in.
pub fn instruction_after_story(tokens: [Token]) -> Reading? {
  lead_in = try tokens.find_where(ends_lead_in)
  read_instruction(without_full_stop(tokens[lead_in..]))
}

// As in "Ibou owes 5 L × pump price".
fn read_debt(tokens: [Token]) -> DebtBody? {
  at = try tokens.find_where(is_owes)
  debtor = try syntax.read_name(tokens[..at])
  rest = tokens[at + 1..]
  if rest.is_empty() { return none }
  Body.debt(debtor, syntax.read_formula(rest)) catch mistake { :unreadable_debt(mistake) }
}

pub fn is_owes(token: Token) -> Bool { token.key == "owes" }

pub fn is_divide(token: Token) -> Bool { token.key == "divide" }

// Returns what follows the first "divide" that can begin a division.
pub fn after_divide(tokens: [Token]) -> [Token]? {
  for at, token in tokens {
    if is_divide(token) and (at == 0 or ends_lead_in(tokens[at - 1])) { return tokens[at + 1..] }
  }

  none
}

fn division_body(tokens: [Token]) -> Body {
  read_division(tokens) catch mistake { :unreadable_division(mistake) }
}

// Reads what follows "divide", as in "the proceeds by the agreed shares".
fn read_division(tokens: [Token]) -> Body {
  for at, token in tokens {
    if token.key == "equally" and key_at(tokens, at + 1) == "among" {
      amount = syntax.read_formula(tokens[..at])
      return :division(amount, :listed(share_list.read_equal_terms(tokens[at + 2..])))
    }

    if token.key != "by" or key_at(tokens, at - 1) is "divided" | "multiplied" { continue }
    amount = syntax.read_formula(tokens[..at])
    rest = tokens[at + 1..]
    is_list = rest.count(each_token => each_token.key == "for") >= 2
    if not is_list and syntax.read_name(rest) is some(name) {
      return :division(amount, :named(name))
    }

    return :division(amount, :listed(share_list.read_terms(rest)))
  }

  fail Mistake.bad_division
}
