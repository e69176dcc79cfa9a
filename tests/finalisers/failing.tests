// A finaliser that fails ends its collection, and leaves the later ones for the next.
import ephemeral { Collection }
import ../support/collecting { Jammed, collect_with }
import ../support/nodes {
  Nodes, add_finalisable, finalised, link, node, step, step_to_end, survivors,
}

test "a finaliser that fails isn't run again, and the later ones aren't lost" {
  var heap = Nodes.new()
  n = add_finalisable(edit heap, 2)
  link(edit heap, n[0], n[1])
  expect heap.collect((edit inner, handle) => {
    fail Jammed { id: node(inner, handle).id }
  }) fails Jammed { id: 0 }

  expect survivors(heap, n) == [0, 1] and not heap.is_finalising
  expect finalised(edit heap) == [1] and heap.size() == 0
}

test "a finaliser that's left over waits until its object is dead again" {
  var heap = Nodes.new()
  n = add_finalisable(edit heap, 2)
  expect heap.collect((edit inner, _) => {
    inner.root(n[1])
    fail Jammed { id: 0 }
  }) fails Jammed { .. }

  expect finalised(edit heap).is_empty() and survivors(heap, n) == [1]

  heap.unroot(n[1])
  expect finalised(edit heap) == [1]
}

test "a failing finaliser ends a collection in steps" {
  var heap = Nodes.new(), ids = List<Int>()
  n = add_finalisable(edit heap, 3)
  expect step(edit heap, edit ids) is :more and ids == [0]
  expect heap.collect_step(1, (edit _, handle) => {
    if handle == n[1] { fail Jammed {} }
  }) fails Jammed { .. }

  expect survivors(heap, n) == [0, 1, 2] and not heap.is_collecting()
  expect step_to_end(edit heap, edit ids) == Collection { reclaimed: 3, finalised: 1 }
  expect ids == [0, 2]
}

test "a finaliser stays withdrawn when the one that withdrew it fails" {
  var heap = Nodes.new(), ids = List<Int>()
  budget = each<Int?>(none, 1)
  n = add_finalisable(edit heap, 3)
  expect collect_with(edit heap, budget, (edit inner, handle) => {
    _ = inner.withdraw_finaliser(n[1])
    fail Jammed { id: node(inner, handle).id }
  }) fails Jammed { id: 0 }

  expect heap.size() == 3 and not heap.is_collecting()
  next = collect_with(edit heap, budget, (edit inner, handle) => ids.push(node(inner, handle).id))
  expect next == Collection { reclaimed: 3, finalised: 1 } and ids == [2]
}
