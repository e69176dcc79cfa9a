// Chains that are long enough for marking to take shortcuts along them.
import random
import ./support/nodes { Nodes, add_ephemeron, add_nodes, add_rooted_table, collect, survivors }

// How the last link's attachment leads back into the chain, if it has one.
type Ending = open | small_loop | ring

test "just the part of a chain from its root on survives, however it's stored and however it ends" {
  var heap = Nodes.new(), rng = random.new(1)
  nodes = add_nodes(edit heap, 12_000)
  var ids = List.filled_by(nodes.size, id => id)
  if each(false, true) { rng.shuffle(edit ids) }

  // With 40 tables, none has enough of the entries to be a column.
  var tables = List.filled_by(each(1, 2, 40), _ => add_rooted_table(edit heap))
  for at in reverse 1..ids.size {
    heap.attach(tables[at % tables.size], nodes[ids[at - 1]], nodes[ids[at]])
  }

  ending = each(Ending.all)
  last = nodes[ids[ids.size - 1]]
  match ending {
    :open => {}
    :small_loop => heap.attach(tables[0], last, nodes[ids[ids.size - 3]])
    :ring => heap.attach(tables[0], last, nodes[ids[0]])
  }

  heap.root(nodes[ids[2000]])
  _ = collect(edit heap)
  expect survivors(heap, nodes) == ids[if ending is :ring { 0 } else { 2000 }..].sorted()
}

test "marking doesn't leap over a link whose table is dead, or back up a chain that joins it" {
  var heap = Nodes.new()
  nodes = add_nodes(edit heap, 12_000)
  live = add_rooted_table(edit heap)
  dead = heap.allocate_table()
  for at in 1..10_000 {
    heap.attach(if at == 9000 { dead } else { live }, nodes[at - 1], nodes[at])
  }

  for owner in nodes[10_000..] { heap.attach(live, owner, nodes[5000]) }
  heap.root(nodes[0])
  _ = collect(edit heap)
  expect survivors(heap, nodes) == List.filled_by(9000, id => id)
}

test "shortcuts aren't misled by keys that were reclaimed earlier" {
  var heap = Nodes.new()
  nodes = add_nodes(edit heap, 6000)
  holder = nodes[0]
  heap.root(holder)
  for at in reverse 1..2000 { add_ephemeron(edit heap, holder, nodes[at - 1], nodes[at]) }
  for key in nodes[2000..] { add_ephemeron(edit heap, holder, key, holder) }
  expect collect(edit heap) == 4000
  expect collect(edit heap) == 0
}
