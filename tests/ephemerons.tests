import ./support/nodes { Node, Nodes, add_ephemeron, add_nodes, collect, link, survivors }

test "an ephemeron keeps its value only if its holder and its key are both reachable" {
  var heap = Nodes.new()
  [holder, key, value] = add_nodes(edit heap, 3) else panic("there are three")
  add_ephemeron(edit heap, holder, key, value)
  if each(false, true) { link(edit heap, value, key) }

  has_holder = each(false, true)
  has_key = each(false, true)
  if has_holder { heap.root(holder) }
  if has_key { heap.root(key) }
  _ = collect(edit heap)
  expect heap.has(holder) == has_holder and heap.has(key) == has_key
  expect heap.has(value) == (has_holder and has_key)
}

test "every ephemeron that waits on a key is woken" {
  var heap = Nodes.new()
  n = add_nodes(edit heap, 6)
  heap.root(n[0])
  link(edit heap, n[0], n[1])
  link(edit heap, n[1], n[2])
  for value in n[3..] { add_ephemeron(edit heap, n[0], n[2], value) }
  expect collect(edit heap) == 0
}

test "a ring of ephemerons doesn't keep itself alive" {
  var heap = Nodes.new()
  n = add_nodes(edit heap, 4)
  heap.root(n[0])
  for (key, value) in [(1, 2), (2, 1), (3, 3)] { add_ephemeron(edit heap, n[0], n[key], n[value]) }
  _ = collect(edit heap)
  expect survivors(heap, n) == [0]
}

test "the object that takes a dead key's slot isn't the key" {
  var heap = Nodes.new()
  n = add_nodes(edit heap, 3)
  add_ephemeron(edit heap, n[0], n[1], n[2])
  heap.root(n[0])
  heap.root(n[2])
  _ = collect(edit heap)

  heap.root(heap.allocate(Node { id: 3 }))
  heap.unroot(n[2])
  _ = collect(edit heap)
  expect survivors(heap, n) == [0]
}
