type Node = Size where it < 5

fn reaches(needs: [List<Size>], from: Size, to: Size) -> Bool {
  var reached = Set.of([from])
  for _ in needs {
    for at in reached.keys() { reached.extend(needs[at]) }
  }

  reached.has(to)
}

test "a calculation is in a circle just when one of its needs leads back" (
  edges: List<(Node, Node)>,
) {
  var needs = List.filled(5, List<Size>())
  for (from, to) in edges {
    needs[from].push(to)
    for at, circle in Plan(needs).circles {
      expect circle == needs[at].find_where(need => reaches(needs, need, at))
    }
  }
}

test "the check refuses a plan that's wrong" {
  needs: List<List<Size>> = [[1], [], [2]]
  plan = Plan { order: [1, 0, 2], turns: [1, 0, 2], circles: [none, none, 0] }
  expect plan.fits(needs)
  expect not Plan { ..plan, order: [0, 1, 2], turns: [0, 1, 2] }.fits(needs)
  expect not Plan { ..plan, order: [1, 0, 0] }.fits(needs)
  expect not Plan { ..plan, circles: [none, none, none] }.fits(needs)
  expect not Plan { ..plan, circles: [0, none, 0] }.fits(needs)
}
