import ephemeral { Collection, Handle }
import sim
import tasks
import ./support/collecting { Jammed, collect_with }
import ./support/nodes {
  Node, Nodes, add_finalisable, add_nodes, add_rooted_table, collect, finalised, link, node, step,
  step_to_end, survivors,
}

test "a finaliser runs once its object is dead, and the object goes in the same collection" {
  var heap = Nodes.new()
  n = add_finalisable(edit heap, 1)
  heap.root(n[0])
  expect finalised(edit heap).is_empty()

  heap.unroot(n[0])
  expect finalised(edit heap) == [0] and heap.size() == 0
  expect heap.register_finaliser(n[0]) fails :reclaimed

  // The slot's next object can have a finaliser of its own.
  _ = add_finalisable(edit heap, 1)
  expect finalised(edit heap) == [0]
}

test "a finaliser finds its object's attachments, and what they refer to" {
  var heap = Nodes.new()
  n = add_nodes(edit heap, 3)
  table = add_rooted_table(edit heap)
  heap.register_finaliser(n[0])
  heap.attach(table, n[0], n[1])
  link(edit heap, n[1], n[2])

  collection = heap.collect((edit inner, handle) => {
    expect inner.attachment(table, handle) == n[1] and survivors(inner, n) == [0, 1, 2]
  })

  expect collection == Collection { reclaimed: 3, finalised: 1 }
}

test "a revived object keeps its references and attachments, and isn't finalised again" {
  var heap = Nodes.new()
  n = add_nodes(edit heap, 4)
  table = add_rooted_table(edit heap)
  heap.register_finaliser(n[0])
  link(edit heap, n[0], n[1])
  heap.attach(table, n[0], n[2])
  _ = heap.collect((edit inner, handle) => inner.root(handle))
  expect survivors(heap, n) == [0, 1, 2] and heap.attachment(table, n[0]) == n[2]
  expect heap.register_finaliser(n[0]) fails :already_registered

  heap.unroot(n[0])
  expect collect(edit heap) == 3
}

test "a finaliser that's due still runs if an earlier one revives its object" {
  var heap = Nodes.new()
  n = add_finalisable(edit heap, 2)
  link(edit heap, n[0], n[1])
  collection = heap.collect((edit inner, _) => inner.root(n[1]))
  expect collection.finalised == 2 and survivors(heap, n) == [1]
}

test "a finaliser that falls due during a collection waits for the next, with all that it needs" {
  var heap = Nodes.new()
  n = add_finalisable(edit heap, 2)
  needed = heap.allocate(Node { id: 2 })
  link(edit heap, n[1], needed)
  heap.root(n[1])
  collection = heap.collect((edit inner, _) => inner.unroot(n[1]))
  expect collection == Collection { reclaimed: 1, finalised: 1, postponed: 1 }
  expect heap.has(needed)
  expect finalised(edit heap) == [1] and heap.size() == 0
}

test "finalisers that make more finalisers can't keep a collection going" {
  var heap = Nodes.new()
  _ = add_finalisable(edit heap, 1)
  collection = heap.collect((edit inner, _) => { _ = add_finalisable(edit inner, 2) })
  expect collection == Collection { reclaimed: 1, finalised: 1, postponed: 2 }
}

test "a finaliser that fails isn't run again, and the later ones aren't lost" {
  var heap = Nodes.new()
  n = add_finalisable(edit heap, 2)
  link(edit heap, n[0], n[1])
  expect heap.collect((edit inner, handle) => {
    fail Jammed { id: node(inner, handle).id }
  }) fails Jammed { id: 0 }

  expect survivors(heap, n) == [0, 1] and not heap.is_finalising
  expect finalised(edit heap) == [1] and heap.size() == 0
}

test "a finaliser that's left over waits until its object is dead again" {
  var heap = Nodes.new()
  n = add_finalisable(edit heap, 2)
  expect heap.collect((edit inner, _) => {
    inner.root(n[1])
    fail Jammed { id: 0 }
  }) fails Jammed { .. }

  expect finalised(edit heap).is_empty() and survivors(heap, n) == [1]

  heap.unroot(n[1])
  expect finalised(edit heap) == [1]
}

test "what a finaliser allocates has to be reachable by the end of that collection" {
  var heap = Nodes.new(), made = List<Handle>()
  _ = add_finalisable(edit heap, 1)
  _ = heap.collect((edit inner, _) => {
    made = add_nodes(edit inner, 2)
    inner.root(made[1])
  })

  expect survivors(heap, made) == [1]
}

test "a finaliser can't start a collection" {
  sim.allow_panics(1)
  expect tasks.isolated(() => {
    var heap = Nodes.new()
    _ = add_finalisable(edit heap, 1)
    _ = heap.collect((edit inner, _) => { _ = finalised(edit inner) })
  }) fails tasks.StopReport { .. }
}

test "a widget that a finaliser unroots waits, and only a whole collection counts it as postponed" {
  var heap = Nodes.new(), ids = List<Int>()
  (budget, postponed) = each<(Int?, Size)>((none, 1), (1, 0))
  [widget, timer] = add_finalisable(edit heap, 2) else panic("there are two")
  heap.root(widget)
  first = collect_with(edit heap, budget, (edit inner, handle) => {
    expect handle == timer
    inner.unroot(widget)
  })

  expect first == Collection { reclaimed: 1, finalised: 1, postponed }
  next = collect_with(edit heap, budget, (edit inner, handle) => ids.push(node(inner, handle).id))
  expect next == Collection { reclaimed: 1, finalised: 1 } and ids == [0]
}

test "a postponed finaliser doesn't hold up one that was due, though it refers to that object" {
  var heap = Nodes.new(), ids = List<Int>()
  n = add_finalisable(edit heap, 3)
  expect step(edit heap, edit ids) is :more and ids == [0]

  heap.register_finaliser(heap.allocate(Node { id: 3, strong: [n[2]] }))
  expect step_to_end(edit heap, edit ids) == Collection { reclaimed: 2, finalised: 3, postponed: 1 }
  expect ids == [0, 1, 2]
  expect step_to_end(edit heap, edit ids) == Collection { reclaimed: 2, finalised: 1 }
  expect ids == [0, 1, 2, 3]
}

test "a finaliser stays withdrawn when the one that withdrew it fails" {
  var heap = Nodes.new(), ids = List<Int>()
  budget = each<Int?>(none, 1)
  n = add_finalisable(edit heap, 3)
  expect collect_with(edit heap, budget, (edit inner, handle) => {
    _ = inner.withdraw_finaliser(n[1])
    fail Jammed { id: node(inner, handle).id }
  }) fails Jammed { id: 0 }

  expect heap.size() == 3 and not heap.is_collecting()
  next = collect_with(edit heap, budget, (edit inner, handle) => ids.push(node(inner, handle).id))
  expect next == Collection { reclaimed: 3, finalised: 1 } and ids == [2]
}
