// The equals signs, colons and full stops that part a line.
import ./token { Token, key_at }

pub fn is_equals(token: Token) -> Bool { token.key is "=" | "equals" }

// Story may lead up to a name or an instruction, if it ends with one of these. It can't lead up to
// any other calculation, or "100 000 F : 5" would be 5.
pub fn ends_lead_in(token: Token) -> Bool { token.key is ":" | "." }

pub fn without_lead_in(tokens: [Token]) -> [Token] {
  if tokens.find_last_where(ends_lead_in) is some(end) { tokens[end + 1..] } else { tokens }
}

// Returns what stands in the place of a name, and what follows its equals sign.
pub fn split_at_equals(tokens: [Token]) -> ([Token], [Token])? {
  equals = try tokens.find_where(is_equals)
  (without_lead_in(tokens[..equals]), tokens[equals + 1..])
}

pub fn without_full_stop(tokens: [Token]) -> [Token] {
  if key_at(tokens, tokens.size - 1) == "." { tokens[..tokens.size - 1] } else { tokens }
}
