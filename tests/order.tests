import ephemeral { Handle }
import ./support/nodes {
  Node, Nodes, add_ephemeron, add_finalisable, add_rooted_table, finalised, link,
}

// Finalises nodes that have these strong references, and these entries in a rooted table.
fn order_of(count: Size, references: [(Int, Int)], attachments: [(Int, Int)]) -> List<Int> {
  var heap = Nodes.new()
  n = add_finalisable(edit heap, count)
  table = add_rooted_table(edit heap)
  for (from, to) in references { link(edit heap, n[from], n[to]) }
  for (owner, attachment) in attachments { heap.attach(table, n[owner], n[attachment]) }
  finalised(edit heap)
}

test "each object goes ahead of those it refers to" {
  expect order_of(3, [(2, 0), (0, 1)], []) == [2, 0, 1]
  expect order_of(4, [(3, 0), (3, 2), (2, 1), (1, 0), (1, 1)], []) == [3, 2, 1, 0]
}

test "objects with nothing between them go as they were registered" {
  expect order_of(3, [], []) == [0, 1, 2]
}

test "a cycle goes as it was registered, after what refers to it and before what it refers to" {
  expect order_of(5, [(4, 2), (2, 1), (1, 3), (3, 2), (1, 0)], []) == [4, 1, 2, 3, 0]
}

test "an owner goes ahead of its attachment, unless that points back" {
  expect order_of(2, [], [(1, 0)]) == [1, 0]
  expect order_of(2, [(0, 1)], [(1, 0)]) == [0, 1]
  expect order_of(2, [(1, 0)], [(0, 1)]) == [1, 0]
}

test "a ring of attachments is finalised too" {
  expect order_of(3, [], [(0, 2), (2, 1), (1, 0)]) == [0, 1, 2]
}

test "the order holds through objects that have no finaliser" {
  var heap = Nodes.new()
  n = add_finalisable(edit heap, 2)
  between = heap.allocate(Node { id: 2, strong: [n[0]] })
  link(edit heap, n[1], between)
  expect finalised(edit heap) == [1, 0]
}

test "an ephemeron's holder goes ahead of its value" {
  var heap = Nodes.new()
  n = add_finalisable(edit heap, 3)
  heap.root(n[2])
  add_ephemeron(edit heap, n[1], n[2], n[0])
  expect finalised(edit heap) == [1, 0]
}

// The table has enough entries to be stored as a column.
test "a large table that's dying goes ahead of its attachments, as do their owners" {
  var heap = Nodes.new()
  n = add_finalisable(edit heap, 200)
  table = heap.allocate_table()
  heap.register_finaliser(table.handle)
  for at in 0..100 { heap.attach(table, n[100 + at], n[at]) }
  if each(false, true) {
    for owner in n[100..] { heap.root(owner) }
  }

  var order = List<Handle>()
  _ = heap.collect((edit _, handle) => order.push(handle))
  for at in 0..100 {
    earlier = order[..try order.find(n[at])]
    expect earlier.has(table.handle) and (earlier.has(n[100 + at]) or heap.has(n[100 + at]))
  }
}
