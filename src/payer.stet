// Finds whose pay a division comes out of.
import ./definitions { Definitions }
import ./mistake { Mistake }
import ./plan { Plan }
import ./shares
import ./statement { Statement }

// Two parties are already too many for one division, so it doesn't matter who they are. Keeping
// them all would fill the memory on a long running total.
type Parties = nobody | one(key: Text) | several

fn Parties.add(edit self, more: Parties) {
  if more is :nobody or more == self { return }
  self = if self is :nobody { more } else { :several }
}

// The parties whose pay from the note's divisions an amount uses, directly or through definitions.
// One that's used both outside a minus and under one, as in "crew pay - 2% of crew pay", is in
// both.
pub type PaysUsed { added: Parties = :nobody, subtracted: Parties = :nobody }

// The key of the party out of whose pay the amount comes, if any. `line` is its division's.
pub fn PaysUsed.payer(self, line: Int) -> Text? {
  if @added is :several { fail Mistake.two_payers(line) }
  if @subtracted is not :nobody and @subtracted != @added { fail Mistake.subtracts_pay(line) }
  if @added is :one(key) { key } else { none }
}

// Takes in the pays that one of the amount's names stands for. A second minus doesn't undo the
// first.
fn PaysUsed.include(edit self, inner: PaysUsed, is_subtracted: Bool) {
  if is_subtracted { @subtracted.add(inner.added) } else { @added.add(inner.added) }
  @subtracted.add(inner.subtracted)
}

// A name in an amount, by the position of its definition.
data Link { definition: Size, is_subtracted: Bool }

// The pays that each statement's amount uses.
pub fn trace_pays(statements: [Statement], definitions: Definitions) -> List<PaysUsed> {
  var pays = List.filled(statements.size, PaysUsed {})
  var links = List.filled(statements.size, List<Link>())
  for at, statement in statements {
    amount = statement.body.amount() else continue
    for (name, is_subtracted) in amount.signed_names() {
      // If that fails, this statement has an error, so no division that's being settled uses it.
      definition = definitions.look_up(name, statements) catch _ { continue }
      if statements[definition].source == :note and statements[definition].body is :division(_, _) {
        pays[at].include(PaysUsed { added: :one(shares.party_key(name.key)) }, is_subtracted)
      } else {
        links[at].push(Link { definition, is_subtracted })
      }
    }
  }

  // A definition is finished before the amounts that use it, unless it's in a circle, and so an
  // error.
  for at in Plan(links.map(own => own.map(link => link.definition))).order {
    for link in links[at] {
      pays[at].include(copy pays[link.definition], link.is_subtracted)
    }
  }

  pays
}
