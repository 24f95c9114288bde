// Splits whole francs by weights. std's `decimal.split_by_weights` gives the same answers, but its
// claims don't say who gets an odd franc.

// Of `total` francs, or of a loss that large, what party `at` gets if its share is rounded down.
spec fn rounded_down(total: Int, weights: [Int], at: Int) -> Int {
  if 0 <= at < weights.size and weights.sum() > 0 {
    total.abs() * weights[at] / weights.sum()
  } else {
    0
  }
}

// What it loses by that, where `weights.sum()` stands for a franc.
spec fn lost(total: Int, weights: [Int], at: Int) -> Int {
  if 0 <= at < weights.size and weights.sum() > 0 {
    total.abs() * weights[at] % weights.sum()
  } else {
    0
  }
}

// Each party gets its share rounded down, or one franc more. Those francs go to the parties that
// lost most, and on a tie to the first.
pub spec fn are_by_the_rule(francs: [Int], total: Int, weights: [Int]) -> Bool {
  francs.size == weights.size and every i in 0..francs.size {
    odd = (if total < 0 { -francs[i] } else { francs[i] }) - rounded_down(total, weights, i)
    (odd == 0 or odd == 1) and every j in 0..francs.size {
      if odd == 1 and francs[j].abs() == rounded_down(total, weights, j) {
        lost(total, weights, i) > lost(total, weights, j)
          or (lost(total, weights, i) == lost(total, weights, j) and i < j)
      }
    }
  }
}

pub fn split(total: Int, weights: [Int]) -> List<Int> {
  proved require weights.sum() > 0 and every weight in weights { weight >= 0 }
  claim are_by_the_rule(result, total, weights) and result.sum() == total
  claim every i in 0..weights.size {
    (result[i] - 1) * weights.sum() < total * weights[i] < (result[i] + 1) * weights.sum()
  }

  size = i128(total).abs()
  whole = weights.sum(weight => i128(weight))
  var parts = List<i128>(), losses = List<i128>(), left = size
  for at, weight in weights {
    invariant parts.size == at and losses.size == at and left == size - parts.sum()
    invariant parts.sum() * whole + losses.sum() == size * weights[..at].sum()
    invariant every i in 0..at {
      parts[i] == rounded_down(total, weights, i)
        and losses[i] == lost(total, weights, i)
        and parts[i] >= 0
        and 0 <= losses[i] < whole
        and parts[i] * whole + losses[i] == size * weights[i]
    }

    parts.push(size * weight / whole)
    losses.push(size * weight % whole)
    left -= parts[at]
  }

  prove losses.sum() == left * whole
  odd = hand_out(left, losses, whole)
  var francs = List<Int>()
  for at, part in parts {
    invariant francs.size == at
    invariant every i in 0..at {
      francs[i] == if total < 0 { -(parts[i] + odd[i]) } else { parts[i] + odd[i] }
    }

    invariant francs.sum()
      == if total < 0 {
        -(parts[..at].sum() + odd[..at].sum())
      } else {
        parts[..at].sum() + odd[..at].sum()
      }

    francs.push(Int(if total < 0 { -(part + odd[at]) } else { part + odd[at] }))
  }

  francs
}

// Returns a 1 for each of the `count` greatest losses, and a 0 for the others.
fn hand_out(count: i128, losses: [i128], whole: i128) -> List<Int> {
  proved require whole > 0 and losses.sum() == count * whole
  proved require every loss in losses { 0 <= loss < whole }
  claim result.size == losses.size and result.sum() == count
  claim every i in 0..losses.size { result[i] == 0 or (result[i] == 1 and losses[i] > 0) }
  claim every i in 0..losses.size {
    every j in 0..losses.size {
      if result[i] > result[j] { losses[i] > losses[j] or (losses[i] == losses[j] and i < j) }
    }
  }

  order = losses.sorted_indexes((a, b) => a > b)
  var odd = List.filled(losses.size, 0)
  for rank in 0..Int(count) {
    invariant odd.size == losses.size and odd.sum() == rank and rank <= order.size
    invariant every k in 0..order.size {
      odd[order[k]] == if k < rank { 1 } else { 0 }
    }

    proof one_is_left(losses, odd, whole)
    odd[order[rank]] = 1
  }

  odd
}

// While the losses come to more than has been handed out, someone who lost has had nothing.
proof fn one_is_left(losses: [i128], odd: [Int], whole: Int) {
  require odd.size == losses.size
  require every i in 0..losses.size { 0 <= losses[i] < whole and 0 <= odd[i] <= 1 }
  claim losses.sum() <= odd.sum() * whole
    or any i in 0..losses.size { odd[i] == 0 and losses[i] > 0 }

  if losses.size > 0 {
    one_is_left(losses[..losses.size - 1], odd[..odd.size - 1], whole)
  }
}
