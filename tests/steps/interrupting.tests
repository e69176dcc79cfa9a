// A whole collection ends one in steps, and starts afresh.
import ephemeral { Collection }
import ../support/nodes {
  Nodes, add_chain, add_finalisable, add_nodes, add_rooted_table, collect, step, step_to_end,
}

test "a whole collection ends one in steps, and starts afresh" {
  var heap = Nodes.new(), ids = List<Int>()
  chain = add_chain(edit heap, 100)
  for _ in 0..10 { expect step(edit heap, edit ids) is :more }

  heap.unroot(chain[0])
  expect collect(edit heap) == 100 and not heap.is_collecting()
}

test "a whole collection takes over the finalisers that steps hadn't started" {
  var heap = Nodes.new(), ids = List<Int>()
  n = add_finalisable(edit heap, 3)
  weak = heap.weak(n[2])
  expect step(edit heap, edit ids) is :more and ids == [0]

  heap.root(n[2])
  collection =
    heap.collect((edit inner, handle) => { expect handle == n[1] and inner.is_collecting() })
  expect collection == Collection { reclaimed: 2, finalised: 1 } and not heap.is_collecting()
  expect heap.upgrade(weak) is none

  heap.unroot(n[2])
  expect step_to_end(edit heap, edit ids) == Collection { reclaimed: 1, finalised: 1 }
  expect ids == [0, 2]
}

test "steps that were interrupted in a table leave nothing for the next collection to follow" {
  var heap = Nodes.new(), ids = List<Int>()
  n = add_nodes(edit heap, 6)
  tables = [add_rooted_table(edit heap), add_rooted_table(edit heap)]
  for table in tables {
    for at in 0..3 { heap.attach(table, n[at], n[at + 3]) }
  }

  for owner in n[..3] { heap.root(owner) }
  for _ in 0..each(1..15) { expect step(edit heap, edit ids) is :more }

  expect collect(edit heap) == 0
  for table in tables { heap.unroot(table.handle) }
  expect step_to_end(edit heap, edit ids).reclaimed == 5
}
