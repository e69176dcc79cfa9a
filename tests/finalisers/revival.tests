// What's made reachable again survives, and the finalisers that were due still run.
import ephemeral { Collection }
import ../support/nodes {
  Nodes, add_chain, add_finalisable, add_nodes, add_rooted_table, collect, link, step, step_to_end,
  survivors,
}

test "a revived object keeps its references and attachments, and isn't finalised again" {
  var heap = Nodes.new()
  n = add_nodes(edit heap, 4)
  table = add_rooted_table(edit heap)
  heap.register_finaliser(n[0])
  link(edit heap, n[0], n[1])
  heap.attach(table, n[0], n[2])
  _ = heap.collect((edit inner, handle) => inner.root(handle))
  expect survivors(heap, n) == [0, 1, 2] and heap.attachment(table, n[0]) == n[2]
  expect heap.register_finaliser(n[0]) fails :already_registered

  heap.unroot(n[0])
  expect collect(edit heap) == 3
}

test "a finaliser that's due still runs if an earlier one revives its object" {
  var heap = Nodes.new()
  n = add_finalisable(edit heap, 2)
  link(edit heap, n[0], n[1])
  collection = heap.collect((edit inner, _) => inner.root(n[1]))
  expect collection.finalised == 2 and survivors(heap, n) == [1]
}

test "an object that's revived between steps survives, and its finaliser still runs" {
  var heap = Nodes.new(), ids = List<Int>()
  n = add_chain(edit heap, 3)
  heap.unroot(n[0])
  for handle in n[..2] { heap.register_finaliser(handle) }
  weak = heap.weak(n[2])
  while ids.is_empty() { expect step(edit heap, edit ids) is :more }

  heap.root(n[1])
  expect step_to_end(edit heap, edit ids) == Collection { reclaimed: 1, finalised: 2 }
  expect ids == [0, 1] and survivors(heap, n) == [1, 2] and heap.upgrade(weak) is none
}
