// Each calculation is 1 more than the sum of what it needs, except that `wrong` is a mistake.
fn solve_sums(needs: [List<Size>], wrong: Int = -1) -> List<Outcome<Int>> {
  solve<Int>(needs, Map(), (at, outcomes) => {
    if at == wrong { fail Mistake.divided_by_zero }
    1 + needs[at].sum(need => if outcomes[need] is :worked_out(n) { n } else { panic("too soon") })
  })
}

test "a calculation may need one that comes later" {
  expect solve_sums([[2, 1], [2], []]) == [:worked_out(4), :worked_out(2), :worked_out(1)]
}

test "an error blocks all that depends on it, and nothing else" {
  expect solve_sums([[1], [2], [3], []], wrong: 2)
    == [:blocked(2), :blocked(2), :wrong(:divided_by_zero), :worked_out(1)]
}

test "every member of a circle is told so" {
  expect solve_sums([[1], [3, 2], [1], [], [4]])
    == [:blocked(1), :circular(1), :circular(0), :worked_out(1), :circular(0)]
}

test "a long chain doesn't overflow the stack" {
  needs = List.filled_by(100_000, at => if at == 99_999 { List<Size>() } else { [Size(at + 1)] })
  expect solve_sums(needs)[0] == :worked_out(100_000)
}
