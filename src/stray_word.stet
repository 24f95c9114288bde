// Finds a line that may be a debt or a division and isn't read as one, which a settlement would
// miss.
import ./grammar
import ./mistake { Mistake }
import ./note { Passage }
import ./statement { Statement }
import ./words

// The mistake of the note's first line with an "owes" that isn't a debt's own, or a "divide" that
// begins no division.
pub fn find_first(passages: [Passage], statements: [Statement]) -> Mistake? {
  var debt_lines = Set<Int>(), division_lines = Set<Int>()
  for statement in statements {
    if statement.source != :note { continue }
    if statement.body is :debt(_, _) | :unreadable_debt(_) {
      debt_lines.add(statement.line)
    } else if statement.body is :division(_, _) | :unreadable_division(_) {
      division_lines.add(statement.line)
    }
  }

  for index, text in note.own_text(passages).lines() {
    line = index + 1
    tokens = words.whole_line_tokens(text)
    debts = if debt_lines.has(line) { 1 } else { 0 }
    divisions = if division_lines.has(line) { 1 } else { 0 }
    if tokens.count(grammar.is_owes) > debts { return :may_be_debt(line) }
    if tokens.count(grammar.is_divide) > divisions { return :may_be_division(line) }
  }

  none
}
