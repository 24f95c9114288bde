// Reads who gets what: a list of shares, or the parties to a division in equal parts.
import ./amount { Amount }
import ./formula { Formula, Name }
import ./fraction { Fraction }
import ./mistake { Mistake }
import ./numeral
import ./syntax
import ./token { Token, key_at }
import ./units { Units }

// One entry in a list of shares, as in "60% for the crew".
pub data Term { size: Formula, party: Name }

// As in "3 shares for the crew, 1 for the boat and 1 for the engine".
pub fn read_terms(tokens: [Token]) -> List<Term> {
  var terms = List<Term>(), rest = tokens
  loop {
    // The size may have an "and" of its own, as in "one hundred and five", but the party may not.
    first_for = rest.find_where(token => token.key == "for") else fail Mistake.bad_list
    length = rest[first_for..].find_where(is_joiner) else {
      terms.push(read_term(rest))
      return terms
    }

    end = first_for + length
    terms.push(read_term(rest[..end]))
    rest = after_joiner(rest[end..])
  }
}

fn is_joiner(token: Token) -> Bool { token.key is "," | "and" }

// `tokens` begin with a comma, an "and" or both.
fn after_joiner(tokens: [Token]) -> [Token] {
  tokens[if tokens[0].key == "," and key_at(tokens, 1) == "and" { 2 } else { 1 }..]
}

// As in "Ibou, Cheikh and Lamine", who get 1 each.
pub fn read_equal_terms(tokens: [Token]) -> List<Term> {
  // In "Ibou 2 for Cheikh", a share would be taken for more of a party's name.
  if tokens.any(token => token.key == "for") { fail Mistake.bad_parties }

  size = Formula.amount(Amount { number: Fraction.whole(1), kind: :measure(Units {}) })
  var terms = List<Term>(), rest = tokens
  loop {
    end = rest.find_where(is_joiner) else rest.size
    terms.push(Term { size, party: syntax.read_name(rest[..end]) else fail Mistake.bad_parties })
    if end == rest.size { return terms }
    rest = after_joiner(rest[end..])
  }
}

fn read_term(tokens: [Token]) -> Term {
  at = tokens.find_where(token => token.key == "for") else panic("a term has a `for`")
  party = syntax.read_name(tokens[at + 1..]) else fail Mistake.bad_list

  // With a comma missing, the next share would be taken for more of this party's name.
  if tokens[at + 1..].any(token => token.key == "for") { fail Mistake.bad_list }

  has_noun = key_at(tokens, at - 1) is "share" | "shares" | "part" | "parts"
    and numeral.leading_number(tokens) is some((_, size))
    and size == at - 1
  Term { size: syntax.read_formula(tokens[..if has_noun { at - 1 } else { at }]), party }
}
