// A finaliser is lent the whole heap, so nothing stops it from putting another in its place.
import sim
import tasks
import ./nodes { Nodes, add_finalisable, node }

test "a finaliser that swaps in another heap can't have a rooted object finalised" {
  sim.allow_panics(1)
  expect tasks.isolated(() => {
    var heap = Nodes.new(), other = Nodes.new(), finalised = List<Int>()
    _ = add_finalisable(edit heap, 2)
    for handle in add_finalisable(edit other, 2) {
      other.root(handle)
      node(edit other, handle).id += 100
    }

    _ = heap.collect((edit inner, handle) => {
      finalised.push(node(inner, handle).id)
      if finalised.size == 1 { swap(edit inner, edit other) }
    })

    finalised
  }) fails tasks.StopReport { .. }
}
