import ./support/nodes { Node, Nodes, add_nodes, collect, link, survivors }

test "what a root leads to survives, and a cycle that none leads to doesn't" {
  var heap = Nodes.new()
  n = add_nodes(edit heap, 5)
  for (from, to) in [(0, 1), (1, 2), (2, 0), (3, 4), (4, 3), (4, 0)] {
    link(edit heap, n[from], n[to])
  }

  heap.root(n[1])
  expect collect(edit heap) == 2
  expect survivors(heap, n) == [0, 1, 2] and heap.size() == 3
}

test "roots are counted" {
  var heap = Nodes.new()
  handle = heap.allocate(Node { id: 0 })
  heap.root(handle)
  heap.root(handle)
  heap.unroot(handle)
  expect collect(edit heap) == 0

  heap.unroot(handle)
  expect heap.unroot(handle) fails :not_rooted
  expect collect(edit heap) == 1
}

test "an old handle neither finds nor keeps the object that took its slot" {
  var heap = Nodes.new()
  n = add_nodes(edit heap, 2)
  heap.root(n[0])
  _ = collect(edit heap)

  newcomer = heap.allocate(Node { id: 2 })
  expect newcomer.slot == n[1].slot and heap.get(n[1]) is none
  expect heap.root(n[1]) fails :reclaimed
  expect heap.unroot(n[1]) fails :reclaimed

  link(edit heap, n[0], n[1])
  _ = collect(edit heap)
  expect not heap.has(newcomer)
}
