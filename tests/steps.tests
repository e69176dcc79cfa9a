// Collections in steps, with the heap in use between them.
import ephemeral { Collection }
import ./support/nodes {
  Node, Nodes, add_chain, add_finalisable, add_nodes, add_rooted_table, collect, link, node_to_edit,
  step, step_to_end, survivors,
}

test "a reference that moves from one root to another between steps keeps its target" {
  var heap = Nodes.new(), ids = List<Int>()
  n = add_nodes(edit heap, 3)
  for root in n[..2] { heap.root(root) }
  (a, b) = if each(false, true) { (n[0], n[1]) } else { (n[1], n[0]) }
  link(edit heap, a, n[2])
  weak = heap.weak(n[2])
  for _ in 0..each(1, 2, 3) { expect step(edit heap, edit ids) is :more }

  link(edit heap, b, n[2])
  node_to_edit(edit heap, a).strong.clear()
  expect step_to_end(edit heap, edit ids).reclaimed == 0 and heap.upgrade(weak) == n[2]
}

test "an object that's rooted through its weak reference keeps all that it leads to" {
  var heap = Nodes.new(), ids = List<Int>()
  _ = add_chain(edit heap, 100)
  table = add_rooted_table(edit heap)
  n = add_nodes(edit heap, 3)
  heap.register_finaliser(n[0])
  weak = heap.weak(n[0])
  link(edit heap, n[0], n[1])
  heap.attach(table, n[1], n[2])
  for _ in 0..10 { expect step(edit heap, edit ids) is :more }

  expect heap.upgrade(weak) == n[0]
  heap.root(n[0])
  expect step_to_end(edit heap, edit ids) == Collection { reclaimed: 0 }
  expect heap.attachment(table, n[1]) == n[2]
}

test "a whole collection ends one in steps, and starts afresh" {
  var heap = Nodes.new(), ids = List<Int>()
  chain = add_chain(edit heap, 100)
  for _ in 0..10 { expect step(edit heap, edit ids) is :more }

  heap.unroot(chain[0])
  expect collect(edit heap) == 100 and not heap.is_collecting()
}

test "a whole collection takes over the finalisers that steps hadn't started" {
  var heap = Nodes.new(), ids = List<Int>()
  n = add_finalisable(edit heap, 3)
  weak = heap.weak(n[2])
  expect step(edit heap, edit ids) is :more and ids == [0]

  heap.root(n[2])
  collection =
    heap.collect((edit inner, handle) => { expect handle == n[1] and inner.is_collecting() })
  expect collection == Collection { reclaimed: 2, finalised: 1 } and not heap.is_collecting()
  expect heap.upgrade(weak) is none

  heap.unroot(n[2])
  expect step_to_end(edit heap, edit ids) == Collection { reclaimed: 1, finalised: 1 }
  expect ids == [0, 2]
}

test "reading or changing a dead object between steps doesn't keep it" {
  var heap = Nodes.new(), ids = List<Int>()
  chain = add_chain(edit heap, 10)
  table = add_rooted_table(edit heap)
  n = add_nodes(edit heap, 2)
  weak = heap.weak(n[0])
  while step(edit heap, edit ids) is :more {
    expect heap.upgrade(weak) == n[0] and survivors(heap, n) == [0, 1]
    link(edit heap, n[0], n[1])
    link(edit heap, n[0], chain[0])
    heap.attach(table, n[0], n[1])
  }

  expect survivors(heap, n) == [] and heap.attachments(table) == []
}

test "a collection ends though a chain grows faster than the budget" {
  var heap = Nodes.new(), ids = List<Int>()
  var end = add_chain(edit heap, 1000)[999], steps = 1
  _ = add_nodes(edit heap, 50)
  loop {
    if step(edit heap, edit ids, 10) is :done(collection) {
      expect collection == Collection { reclaimed: 50 }
      break
    }

    steps += 1
    expect steps <= 101
    for added in add_nodes(edit heap, 100) { link(edit heap, replace(edit end, added), added) }
  }
}

test "a tooltip that's attached between steps survives, even with the greatest budget" {
  var heap = Nodes.new(), ids = List<Int>()
  table = add_rooted_table(edit heap)
  [widget, timer] = add_nodes(edit heap, 2) else panic("there are two")
  heap.root(widget)
  heap.register_finaliser(timer)
  expect step(edit heap, edit ids) is :more

  tooltip = heap.allocate(Node { id: 2, strong: [widget] })
  heap.attach(table, widget, tooltip)
  progress = step(edit heap, edit ids, Int.max_value())
  expect progress == :done(Collection { reclaimed: 1, finalised: 1 })
  expect heap.attachment(table, widget) == tooltip and heap.has(tooltip)
}
