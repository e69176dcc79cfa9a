// A finaliser that falls due while others run waits for the next collection.
import ephemeral { Collection }
import ../support/collecting { collect_with }
import ../support/nodes {
  Node, Nodes, add_finalisable, add_nodes, finalised, link, node, step, step_to_end,
}

test "a finaliser that falls due during a collection waits for the next, with all that it needs" {
  var heap = Nodes.new()
  n = add_finalisable(edit heap, 2)
  needed = heap.allocate(Node { id: 2 })
  link(edit heap, n[1], needed)
  heap.root(n[1])
  collection = heap.collect((edit inner, _) => inner.unroot(n[1]))
  expect collection == Collection { reclaimed: 1, finalised: 1, postponed: 1 }
  expect heap.has(needed)
  expect finalised(edit heap) == [1] and heap.size() == 0
}

test "finalisers that make more finalisers can't keep a collection going" {
  var heap = Nodes.new()
  _ = add_finalisable(edit heap, 1)
  collection = heap.collect((edit inner, _) => { _ = add_finalisable(edit inner, 2) })
  expect collection == Collection { reclaimed: 1, finalised: 1, postponed: 2 }
}

test "a widget that a finaliser unroots waits, and only a whole collection counts it as postponed" {
  var heap = Nodes.new(), ids = List<Int>()
  (budget, postponed) = each<(Int?, Size)>((none, 1), (1, 0))
  [widget, timer] = add_finalisable(edit heap, 2) else panic("there are two")
  heap.root(widget)
  first = collect_with(edit heap, budget, (edit inner, handle) => {
    expect handle == timer
    inner.unroot(widget)
  })

  expect first == Collection { reclaimed: 1, finalised: 1, postponed }
  next = collect_with(edit heap, budget, (edit inner, handle) => ids.push(node(inner, handle).id))
  expect next == Collection { reclaimed: 1, finalised: 1 } and ids == [0]
}

test "a finaliser that's registered on a dead object between steps is postponed" {
  var heap = Nodes.new(), ids = List<Int>()
  n = add_nodes(edit heap, 3)
  heap.register_finaliser(n[0])
  link(edit heap, n[1], n[2])
  expect step(edit heap, edit ids) is :more and ids == [0]

  heap.register_finaliser(n[1])
  expect step_to_end(edit heap, edit ids) == Collection { reclaimed: 1, finalised: 1, postponed: 1 }
  expect step_to_end(edit heap, edit ids) == Collection { reclaimed: 2, finalised: 1 }
  expect ids == [0, 1]
}

test "a postponed finaliser doesn't hold up one that was due, though it refers to that object" {
  var heap = Nodes.new(), ids = List<Int>()
  n = add_finalisable(edit heap, 3)
  expect step(edit heap, edit ids) is :more and ids == [0]

  heap.register_finaliser(heap.allocate(Node { id: 3, strong: [n[2]] }))
  expect step_to_end(edit heap, edit ids) == Collection { reclaimed: 2, finalised: 3, postponed: 1 }
  expect ids == [0, 1, 2]
  expect step_to_end(edit heap, edit ids) == Collection { reclaimed: 2, finalised: 1 }
  expect ids == [0, 1, 2, 3]
}
