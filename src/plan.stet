// Finds the circles among numbered calculations, and an order in which to work out the others.
// `needs[i]` lists the ones that number i needs.
import graph

// Calculation i is at `turns[i]` in `order`. If it's in a circle, `circles[i]` is the position,
// among its needs, of one that leads back.
pub data Plan { order: List<Size>, turns: List<Size>, circles: List<Int?> }

// Each calculation has one turn. One that's said to be in a circle needs another that is, and any
// other comes after all that it needs.
pub fn Plan.fits(self, needs: [List<Size>]) -> Bool {
  count = needs.size
  @order.size == count
    and @turns.size == count
    and @circles.size == count
    and every at in 0..count {
      @order.get(@turns[at]) == at and @turns.get(@order[at]) == at and match @circles[at] {
        some(through) =>
          needs[at].get(through) is some(need) and @circles.get(need) is some(some(_))
        none => needs[at].all(need => @turns.get(need) is some(turn) and turn < @turns[at])
      }
    }
}

// Nothing is proved of the library's search, so this checks what it found.
pub fn Plan.new(needs: [List<Size>]) -> Plan {
  require needs.all(list => list.all(need => need < needs.size))
  claim result.fits(needs)

  components = graph.Graph
    .of(needs, (edges, list) => for need in list { edges.add(need) })
    .strongly_connected_components()
  labels = components.labels

  order = components.order.map(node => Size(node))
  var turns = List<Size>.filled(needs.size, 0)
  for turn, at in order { turns[at] = turn }
  circles =
    List.filled_by(needs.size, at => needs[at].find_where(need => labels[need] == labels[at]))

  plan = Plan { order, turns, circles }
  if not plan.fits(needs) { panic("components come after those that they need") }
  plan
}
