// Works out each calculation after those that it needs, wherever they stand in the note.
// Calculations are numbered, and `needs[i]` lists the ones that number i needs.
import graph
import ./mistake { Mistake }

pub type Outcome<V> =
  | worked_out(V)
  | wrong(Mistake)
  | circular(through: Int)  // `through` is the position, among its needs, of one that leads back.
  | blocked(origin: Int)    // It depends on `origin`, which is wrong or circular.

// Each of these needs another of them, or itself.
spec fn is_circle(members: [Size], needs: [List<Size>]) -> Bool {
  every member in members {
    member < needs.size and any need in needs[member] { members.has(need) }
  }
}

spec fn none_rests_on_an_error<V>(outcomes: [Outcome<V>], needs: [List<Size>]) -> Bool {
  outcomes.size == needs.size and every i in 0..needs.size {
    if outcomes[i] is :worked_out(_) {
      every need in needs[i] { need < outcomes.size and outcomes[need] is :worked_out(_) }
    }
  }
}

spec fn no_circle_is_worked_out<V>(outcomes: [Outcome<V>], needs: [List<Size>]) -> Bool {
  outcomes.size == needs.size and every members: List<Size> {
    if is_circle(members, needs) {
      every member in members { outcomes[member] is not :worked_out(_) }
    }
  }
}

// `work_out` is called at most once for each calculation, when all that it needs is worked out.
// `refusals` has the mistakes that are known beforehand.
pub fn solve<V: Copy + Owned>(
  needs: [List<Size>],
  refusals: Map<Size, Mistake>,
  work_out: fn(Size, [Outcome<V>]) -> V fails Mistake,
) -> List<Outcome<V>> {
  require needs.all(list => list.all(need => need < needs.size))
  claim none_rests_on_an_error(result, needs)
  claim no_circle_is_worked_out(result, needs)
  claim every at in 0..result.size {
    if refusals.has(at) { result[at] is not :worked_out(_) }
  }

  components = graph.Graph
    .of(needs, (edges, list) => for need in list { edges.add(need) })
    .strongly_connected_components()

  // The order has every calculation once, so each of these placeholders is replaced.
  var outcomes = List.filled_by(needs.size, at => Outcome<V>.blocked(at))
  for node in components.order {
    at = Size(node)
    if outcomes[at] is :worked_out(_) { panic("a calculation came twice in the order") }

    circle = needs[at].find_where(need => components.labels[need] == components.labels[at])
    failed = needs[at].first_where(need => outcomes[need] is not :worked_out(_))
    outcomes[at] = if refusals.get(at) is some(refusal) {
      :wrong(refusal)
    } else if circle is some(through) {
      :circular(through)
    } else if failed is some(need) {
      :blocked(if outcomes[need] is :blocked(origin) { origin } else { need })
    } else {
      Outcome<V>.worked_out(work_out(at, outcomes)) catch mistake { :wrong(mistake) }
    }
  }

  outcomes
}
