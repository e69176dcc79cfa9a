// An object is finalised ahead of those it leads to, unless they lead back to it.
import ephemeral { Collection, Handle }
import ../support/nodes {
  Node, Nodes, add_chain, add_ephemeron, add_finalisable, add_rooted_table, finalised, link,
  node_to_edit, step, step_to_end,
}

// Finalises nodes that have these strong references, and these entries in a rooted table.
fn order_of(count: Size, references: [(Int, Int)], attachments: [(Int, Int)]) -> List<Int> {
  var heap = Nodes.new()
  n = add_finalisable(edit heap, count)
  table = add_rooted_table(edit heap)
  for (from, to) in references { link(edit heap, n[from], n[to]) }
  for (owner, attachment) in attachments { heap.attach(table, n[owner], n[attachment]) }
  finalised(edit heap)
}

test "each object goes ahead of those it refers to" {
  expect order_of(3, [(2, 0), (0, 1)], []) == [2, 0, 1]
  expect order_of(4, [(3, 0), (3, 2), (2, 1), (1, 0), (1, 1)], []) == [3, 2, 1, 0]
}

test "objects with nothing between them go as they were registered" {
  expect order_of(3, [], []) == [0, 1, 2]
}

test "a cycle goes as it was registered, after what refers to it and before what it refers to" {
  expect order_of(5, [(4, 2), (2, 1), (1, 3), (3, 2), (1, 0)], []) == [4, 1, 2, 3, 0]
}

test "an owner goes ahead of its attachment, unless that points back" {
  expect order_of(2, [], [(1, 0)]) == [1, 0]
  expect order_of(2, [(0, 1)], [(1, 0)]) == [0, 1]
  expect order_of(2, [(1, 0)], [(0, 1)]) == [1, 0]
}

test "a ring of attachments is finalised too" {
  expect order_of(3, [], [(0, 2), (2, 1), (1, 0)]) == [0, 1, 2]
}

test "the order holds through objects that have no finaliser" {
  var heap = Nodes.new()
  n = add_finalisable(edit heap, 2)
  between = heap.allocate(Node { id: 2, strong: [n[0]] })
  link(edit heap, n[1], between)
  expect finalised(edit heap) == [1, 0]
}

test "an ephemeron's holder goes ahead of its value" {
  var heap = Nodes.new()
  n = add_finalisable(edit heap, 3)
  heap.root(n[2])
  add_ephemeron(edit heap, n[1], n[2], n[0])
  expect finalised(edit heap) == [1, 0]
}

// The table has enough entries to be stored as a column.
test "a large table that's dying goes ahead of its attachments, as do their owners" {
  var heap = Nodes.new()
  n = add_finalisable(edit heap, 200)
  table = heap.allocate_table()
  heap.register_finaliser(table.handle)
  for at in 0..100 { heap.attach(table, n[100 + at], n[at]) }
  if each(false, true) {
    for owner in n[100..] { heap.root(owner) }
  }

  var order = List<Handle>()
  _ = heap.collect((edit _, handle) => order.push(handle))
  for at in 0..100 {
    earlier = order[..try order.find(n[at])]
    expect earlier.has(table.handle) and (earlier.has(n[100 + at]) or heap.has(n[100 + at]))
  }
}

test "an ephemeron that's removed between steps doesn't order the finalisers, and its twin does" {
  var heap = Nodes.new(), ids = List<Int>()
  chain = add_chain(edit heap, 10)
  n = add_finalisable(edit heap, 2)
  for holder in chain[..2] { add_ephemeron(edit heap, holder, n[1], n[0]) }
  for _ in 0..5 { expect step(edit heap, edit ids) is :more }

  (first, last) = each((0, 1), (0, 0), (1, 1))
  for holder in chain[first..=last] { node_to_edit(edit heap, holder).ephemerons.clear() }
  expect step_to_end(edit heap, edit ids) == Collection { reclaimed: 2, finalised: 2 }
  expect ids == if first != last { [0, 1] } else { [1, 0] }
}

test "an entry that's detached or replaced between steps doesn't order the finalisers" {
  var heap = Nodes.new(), ids = List<Int>()
  table = add_rooted_table(edit heap)
  n = add_finalisable(edit heap, 2)
  heap.attach(table, n[1], n[0])

  // The first step traces the table, and the second leaves the entry waiting.
  for _ in 0..each(1, 2) { expect step(edit heap, edit ids) is :more }

  if each(false, true) { heap.attach(table, n[1], n[1]) } else { _ = heap.detach(table, n[1]) }
  expect step_to_end(edit heap, edit ids) == Collection { reclaimed: 2, finalised: 2 }
  expect ids == [0, 1]
}
