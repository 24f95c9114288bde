// Works out each calculation after those that it needs, wherever they stand in the note.
// Calculations are numbered, and `needs[i]` lists the ones that number i needs.
import ./mistake { Mistake }
import ./plan { Plan }

pub type Outcome<V> =
  | worked_out(V)
  | wrong(Mistake)
  | circular(through: Int)  // `through` is the position, among its needs, of one that leads back.
  | blocked(origin: Int)    // It depends on `origin`, which is wrong or circular.

// Each of these needs another of them, or itself.
spec fn is_circle(members: [Size], needs: [List<Size>]) -> Bool {
  every member in members {
    member < needs.size and any need in needs[member] { members.has(need) }
  }
}

spec fn none_rests_on_an_error<V>(outcomes: [Outcome<V>], needs: [List<Size>]) -> Bool {
  outcomes.size == needs.size and every i in 0..needs.size {
    if outcomes[i] is :worked_out(_) {
      every need in needs[i] { need < outcomes.size and outcomes[need] is :worked_out(_) }
    }
  }
}

spec fn no_circle_is_worked_out<V>(outcomes: [Outcome<V>], needs: [List<Size>]) -> Bool {
  outcomes.size == needs.size and every members: List<Size> {
    if is_circle(members, needs) {
      every member in members { outcomes[member] is not :worked_out(_) }
    }
  }
}

// Some chain of needs leads from `at` to `origin`: any complete set that has the one has the other.
spec fn depends_on(at: Int, origin: Int, needs: [List<Size>]) -> Bool {
  every members: List<Size> {
    if is_complete(members, needs) and (any member in members { member == at }) {
      any member in members { member == origin }
    }
  }
}

// These have all that they need among them.
spec fn is_complete(members: [Size], needs: [List<Size>]) -> Bool {
  every member in members {
    member < needs.size and every need in needs[member] { members.has(need) }
  }
}

// All that calculation `at` needs has a value, and `seen` has the same values.
spec fn is_ready<V>(
  at: Int,
  seen: [Outcome<V>],
  outcomes: [Outcome<V>],
  needs: [List<Size>],
) -> Bool {
  0 <= at < needs.size and seen.size == outcomes.size and every need in needs[at] {
    need < outcomes.size
      and outcomes[need] is :worked_out(_)
      and identical(seen[need], outcomes[need])
  }
}

// `work_out` is called at most once for each calculation, when all that it needs is worked out.
// `refusals` has the mistakes that are known beforehand.
pub fn solve<V: Copy + Owned>(
  needs: [List<Size>],
  refusals: Map<Size, Mistake>,
  work_out: fn(Size, [Outcome<V>]) -> V fails Mistake,
) -> List<Outcome<V>> {
  require needs.all(list => list.all(need => need < needs.size))
  proved require every at in 0..needs.size {
    if refusals.has(at) { needs[at].is_empty() }
  }

  claim none_rests_on_an_error(result, needs)
  claim no_circle_is_worked_out(result, needs)
  claim every at in 0..result.size {
    if refusals.has(at) { result[at] is not :worked_out(_) }
  }

  // Each outcome has a cause, so there's no error without a mistake or a circle behind it.
  claim every at in 0..result.size {
    match result[at] {
      :worked_out(value) => any seen: List<Outcome<V>> {
        is_ready(at, seen, result, needs)
          and work_out(at, seen) returns found
          and identical(found, value)
      }
      :wrong(mistake) => refusals.get(at) == mistake or any seen: List<Outcome<V>> {
        is_ready(at, seen, result, needs) and work_out(at, seen) fails found and found == mistake
      }
      :circular(through) => needs[at].get(through) is some(need) and result[need] is :circular(_)
      :blocked(origin) => result.get(origin) is some(:wrong(_) | :circular(_))
        and depends_on(at, origin, needs)
        and any need in needs[at] { result[need] is not :worked_out(_) }
    }
  }

  plan = Plan(needs)

  // The order has every calculation once, so each of these placeholders is replaced.
  var outcomes = List.filled_by(needs.size, at => Outcome<V>.blocked(at))
  for turn, at in plan.order {
    invariant outcomes.size == needs.size
    invariant every i in 0..needs.size {
      if plan.turns[i] >= turn { outcomes[i] is :blocked(_) }
    }

    invariant none_rests_on_an_error(outcomes, needs)
    invariant no_circle_is_worked_out(outcomes, needs)
    invariant every i in 0..needs.size {
      if plan.turns[i] < turn {
        if refusals.get(i) is some(refusal) {
          outcomes[i] is :wrong(mistake) and mistake == refusal
        } else if plan.circles[i] is some(through) {
          outcomes[i] is :circular(found) and found == through
        } else {
          outcomes[i] is not :circular(_)
        }
      }
    }

    invariant every i in 0..needs.size {
      if plan.turns[i] < turn and outcomes[i] is :blocked(origin) {
        outcomes.get(origin) is some(:wrong(_) | :circular(_))
          and depends_on(i, origin, needs)
          and any need in needs[i] {
            plan.turns[need] < turn and outcomes[need] is not :worked_out(_)
          }
      }
    }

    invariant every i in 0..needs.size {
      if outcomes[i] is :worked_out(value) {
        any seen: List<Outcome<V>> {
          is_ready(i, seen, outcomes, needs)
            and work_out(i, seen) returns found
            and identical(found, value)
        }
      }
    }

    invariant every i in 0..needs.size {
      if outcomes[i] is :wrong(mistake) and not refusals.has(i) {
        any seen: List<Outcome<V>> {
          is_ready(i, seen, outcomes, needs) and work_out(i, seen) fails found and found == mistake
        }
      }
    }

    failed = needs[at].first_where(need => outcomes[need] is not :worked_out(_))
    outcomes[at] = if refusals.get(at) is some(refusal) {
      :wrong(refusal)
    } else if plan.circles[at] is some(through) {
      :circular(through)
    } else if failed is some(need) {
      :blocked(if outcomes[need] is :blocked(origin) { origin } else { need })
    } else {
      Outcome<V>.worked_out(work_out(at, outcomes)) catch mistake { :wrong(mistake) }
    }
  }

  outcomes
}
